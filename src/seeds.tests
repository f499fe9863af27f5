// Helps the tests that draw their notices at random, from fixed seeds.
import random { Rng }

pub fn between(edit rng: Rng, low: Int, high: Int) -> Int { low + rng.below(high - low + 1) }

// `find_misread` draws a notice for each seed, and returns it if it's read wrongly. A failure shows
// how many were, and the first of them.
pub fn expect_none_misread<E>(seed_count: Int, find_misread: fn(Int, edit Rng) -> Text? fails E) {
  var misread = List<Text>()
  for seed in 0..seed_count {
    var rng = random.new(u64(seed))
    if find_misread(seed, edit rng) is some(source) { misread.push(source) }
  }

  expect (misread.size, misread.first()) == (0, none)
}

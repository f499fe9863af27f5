import random
import ./made_notices
import ./samples

fn sample() -> WordLists {
  WordLists.new(
    "\u{feff}Minister\r\n\r\n  public \r\n",
    "arrêté\naujourd'hui\npublic\ncoeur\nsous-sol",
  )
}

test "case and encoding don't matter" {
  lists = sample()
  expect lists.has("MINISTER", :english) and lists.has("public", :english)
  expect lists.has(each("ARRÊTÉ", "arre\u{302}te\u{301}", "aujourd’hui", "cœur"), :french)
  expect lists.has("sous\u{2010}sol", :french)
}

test "accents and hyphens do matter" {
  expect not sample().has(each("arrete", "soussol", "pub-lic", ""), each(Side.all))
}

test "each column has its own list, and shared text has both" {
  lists = sample()
  expect not lists.has("minister", :french) and not lists.has("arrêté", :english)
  expect lists.has("minister", :shared) and lists.has("arrêté", :shared)
}

test "possessives and elisions count as their words" {
  lists = sample()
  expect lists.has("Minister’s", :english) and lists.has("L'arrêté", :french)
  expect lists.has("jusqu'aujourd'hui", :french)
  expect not lists.has("l'minister", :english) and not lists.has("x'arrêté", :french)
}

test "a word tells its language only if one list has it" {
  lists = sample()
  expect lists.language_of("(Minister),") == :english
  expect lists.language_of("«\u{a0}arrêté\u{a0}»") == :french
  expect lists.language_of(each("public", "Moncton", "--")) is none
}

test "a list has the same words with unseen characters in it" (seed: u64) {
  var rng = random.new(seed)
  plain = entries(samples.french_list())
  found = entries(made_notices.with_unseen_chars(edit rng, samples.french_list()))
  expect (plain.difference(found).size, found.difference(plain).size) == (0, 0)
}

// The supplied word lists, and what they say about a word as it's printed.
import unicode
import ./blanks
import ./text_lines { Word }

pub table Language | title: Str {
  english          | "English"
  french           | "French"
}

// Whose text something is. Headings and footnotes are shared, so both lists apply to them.
pub type Side = english | french | shared

pub type WordLists { english: Set<Text>, french: Set<Text> }

// Each text has one word on a line.
pub fn WordLists.new(english: Str, french: Str) -> WordLists {
  claim result.are_read_from(english, french)

  WordLists { english: entries(english), french: entries(french) }
}

fn entries(list: Str) -> Set<Text> {
  claim are_entries_of(result, list.lines())

  var keys = Set<Text>()
  lines = list.lines()
  for index, line in lines {
    invariant are_entries_of(keys, lines[..index])

    entry = unicode.trim(blanks.as_seen(line))
    if not entry.is_empty() { keys.add(key_of(entry)) }
  }

  keys
}

// Removes the differences that don't make another word: case, and how a character is encoded.
fn key_of(word: Str) -> Text {
  claim result == spelling(word)

  if word.is_ascii() { return word.lower_ascii() }
  unicode.nfc(unicode.lower(word))
    .replace("’", "'")
    .replace("\u{2010}", "-")
    .replace("\u{2011}", "-")
    .replace("œ", "oe")
}

const elisions: List<Text> = [
  "c", "d", "j", "l", "m", "n", "s", "t", "qu", "jusqu", "lorsqu", "puisqu", "quoiqu",
]

fn without_elision(key: Str) -> Str {
  claim result == after_elision(key)

  (prefix, some(rest)) = key.cut('\'') else return key
  if elisions.any(elision => elision == prefix) { rest } else { key }
}

// Lists leave out `minister's` and `l'avis`, so those count as the words that they're made from.
fn WordLists.has_key(self, key: Str, language: Language) -> Bool {
  match language {
    :english => @english.has(key) or @english.has(key.trim_suffix("'s"))
    :french => @french.has(key) or @french.has(without_elision(key))
  }
}

pub fn WordLists.has(self, word: Str, side: Side) -> Bool {
  claim result == @support(word, side)

  key = key_of(word)
  match side {
    :english => @has_key(key, :english)
    :french => @has_key(key, :french)
    :shared => @has_key(key, :english) or @has_key(key, :french)
  }
}

pub fn is_letter_or_digit(char: Char) -> Bool {
  unicode.is_letter(char) or unicode.is_digit(char) or char is '\u{300}'..='\u{36f}'
}

fn without_punctuation(word: Str) -> Str {
  unicode.trim_where(word, char => not is_letter_or_digit(char))
}

// Returns none if both lists have the word, or neither does.
pub fn WordLists.language_of(self, printed: Str) -> Language? {
  key = key_of(without_punctuation(printed))
  match (@has_key(key, :english), @has_key(key, :french)) {
    (true, false) => :english
    (false, true) => :french
    else => none
  }
}

// Whether any of the words is in this language's list alone.
pub fn WordLists.finds(self, language: Language, words: [Word]) -> Bool {
  words.any(word => @language_of(word.text) == language)
}

// What the claims mean by a listed word. It calls none of the code above.

// Case and encoding don't count, but hyphens and accents do.
spec fn spelling(word: [u8]) -> [u8] {
  if word.all(byte => byte < 128) { return word.lower_ascii() }
  unicode.nfc_spec(unicode.lowered(word))
    .replace("’", "'")
    .replace("\u{2010}", "-")
    .replace("\u{2011}", "-")
    .replace("œ", "oe")
}

// There's a key for each line that isn't blank, and no other.
spec fn are_entries_of(keys: Set<Text>, lines: [Str]) -> Bool {
  every key: Text {
    keys.has(key) == any line in lines {
      seen = blanks.as_seen(line)
      not unicode.trim(seen).is_empty() and key == spelling(unicode.trim(seen))
    }
  }
}

pub spec fn WordLists.are_read_from(self, english: Str, french: Str) -> Bool {
  are_entries_of(@english, english.lines()) and are_entries_of(@french, french.lines())
}

spec fn after_elision(word: [u8]) -> [u8] {
  (prefix, some(rest)) = word.cut('\'') else return word
  is_elided = prefix is "c" | "d" | "j" | "l" | "m" | "n" | "s" | "t" | "qu" | "jusqu" | "lorsqu"
    | "puisqu" | "quoiqu"
  if is_elided { rest } else { word }
}

pub spec fn WordLists.support(self, word: [u8], side: Side) -> Bool {
  spelled = spelling(word)
  in_english = any key in @english { spelled == key or spelled == key + "'s" }
  in_french = any key in @french { spelled == key or after_elision(spelled) == key }
  (side != :french and in_english) or (side != :english and in_french)
}

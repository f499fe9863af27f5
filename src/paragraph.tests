fn paragraph_of(source: Str, side: Side = :english) -> Paragraph {
  english = "government by-law recover re-cover today weekend into lieutenant-governor govern"
  french = "administration week-end aujourd'hui arrêté"
  lists = WordLists.new(english.replace(" ", "\n"), french.replace(" ", "\n"))
  Paragraph.new(page.lines(source), side, lists)
}

fn mended(source: Str, side: Side = :english) -> Text {
  paragraph_of(source, side).text(doubt_mark: "[?]")
}

expect mended("") == ""
expect mended("the  Govern-\nment's by-\nlaw\nends") == "the Government's by-law ends"
expect mended("re-\ncover a zy-\ngote") == "re-[?]cover a zy-[?]gote"

test "each language decides by its own list, and shared text needs them to agree" {
  expect mended("week-\nend", :english) == "weekend"
  expect mended("week-\nend", :french) == "week-end"
  expect mended("week-\nend", :shared) == "week-[?]end"
  expect mended("govern-\nment", :french) == "govern-[?]ment"
}

test "punctuation around a word isn't looked up" {
  expect mended("('govern-\nment'),") == "('government'),"
  expect mended("a--govern-\nment--b c/in-\nto—d") == "a--government--b c/into—d"
  expect mended("l’adminis-\ntration aujour-\nd’hui", :french) == "l’administration aujourd’hui"
  expect mended("arre\u{302}-\nte\u{301}", :french) == "arre\u{302}te\u{301}"
}

test "a compound is looked up whole" {
  expect mended("Lieutenant-Gover-\nnor") == "Lieutenant-Governor"
  expect mended("Lieutenant-\nGovernor") == "Lieutenant-Governor"
  expect mended("day-to-\nday") == "day-to-[?]day"
}

test "a listed word beside a hyphen doesn't remove it" {
  expect mended("(a)-\ninto") == "(a)-[?]into"
  expect mended("into-\n(a)") == "into-[?](a)"
  expect mended("in'-\nto in-\n'to") == "in'-[?]to in-[?]'to"
}

test "dashes and numbers aren't broken words" {
  expect mended("in -\nto in--\nto") == "in - to in-- to"
  expect mended("2026-\n2027 H-\n5") == "2026-2027 H-5"
}

test "other kinds of hyphen are repaired too" {
  expect mended("govern{each("\u{2010}", "\u{ad}")}\nment") == "government"
}

test "doubts say where and why" {
  expect paragraph_of("a re-\ncover gov-\nern-\nment x-\ny z-").doubts() == [
    Doubt { line: 1, reason: :both_spellings, subject: "re-/cover" },
    Doubt { line: 2, reason: :broken_twice, subject: "gov-/ern-" },
    Doubt { line: 3, reason: :broken_twice, subject: "ern-/ment" },
    Doubt { line: 4, reason: :unlisted_word, subject: "x-/y" },
    Doubt { line: 5, reason: :unfinished_word, subject: "z-" },
  ]
}

test "a no-break hyphen is part of a compound, in the notice and in the lists" {
  expect mended("day\u{2011}to-\nday") == "day\u{2011}to-[?]day"
  expect mended("Lieutenant\u{2011}Gover-\nnor") == "Lieutenant\u{2011}Governor"
  lists = WordLists.new("recover\nre\u{2011}cover", "")
  expect Paragraph.new(page.lines("re-\ncover"), :english, lists).text("[?]") == "re-[?]cover"
}

test "a character that can't be seen hides no hyphen" {
  expect mended("day-\u{200b}to-\nday") == "day-to-[?]day"
  expect mended("by-\u{200b}\nlaw") == "by-law"
  lists = WordLists.new("recover\n\u{feff}re-cover", "")
  expect Paragraph.new(page.lines("re-\ncover"), :english, lists).text("[?]") == "re-[?]cover"
}

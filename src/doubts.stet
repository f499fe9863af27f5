// What an editor has to check by eye.

pub table Reason     | explanation: Str {
  both_spellings     | "the word lists have it both with and without the hyphen, so that was kept"
  unlisted_word      | "the word lists don't have it either way, so the hyphen was kept"
  broken_twice       | "the word is broken more than once, so its hyphens were kept"
  in_address         | "it's in a web or e-mail address, so the hyphen was kept"
  unfinished_word    | "the paragraph ends in a hyphen"
  unclear_space      | "it isn't clear whether a space belongs here, so none was put in"
  uncertain_cut      | "it isn't clear where the English ends and the French begins"
  maybe_same_clause  | "this was read as a new clause, but it may go on with the one above"
  unpaired           | "the paragraph has no partner in the other language"
  out_of_step        | "one column begins or resumes alone, so the pairing may be wrong"
  wrong_language     | "the word lists put most of this paragraph in the other language"
  no_gap             | "no gap was found, so this may be shared text or both columns run together"
  maybe_in_column    | "this was read as shared text, but it may belong to a column"
  maybe_missing_page | "the page numbers don't follow on, so a page may be missing"
  unfinished_page    | "the page ends in mid-sentence, and nothing was joined to it"
  no_pairs           | "the notice has no paired paragraphs"
  set_differently    | "the typesetter doesn't set this line as the notice has it"
  other_bytes        | "the typesetter's bytes differ from the notice's, in a line ending or other blank space"
}

pub fn Reason.is_about_typesetting(self) -> Bool { self is :set_differently | :other_bytes }

// `subject` is the text in question, and may be empty.
pub data Doubt { line: Int, reason: Reason, subject: Text = "" }

pub fn Doubt.message(self) -> Text {
  claim result.ends_with(@reason.explanation)

  if @subject.is_empty() { @reason.explanation } else { "\"{@subject}\": {@reason.explanation}" }
}

pub spec fn has_doubt(found: [Doubt], line: Int, reason: Reason) -> Bool {
  any doubt in found { doubt.line == line and doubt.reason == reason }
}

pub spec fn are_among(few: [Doubt], many: [Doubt]) -> Bool {
  every doubt in few { has_doubt(many, doubt.line, doubt.reason) }
}

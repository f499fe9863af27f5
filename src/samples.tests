// Word lists and lines for the tests.
import ./word_lists { WordLists }

const english = """
  a act all and are by-law closed fee ferry for government is minister must notice now open order
  pay public re-cover recover road roads see stop the to weekend yes
  """

const french = """
  arrêté avis de des doit droit est et fermée fermées gouvernement la le les loi ministre oui
  ouverte payer public route routes société sont sous-sol traversier voir week-end
  """

pub fn english_list() -> Text { english.replace(" ", "\n") }
pub fn french_list() -> Text { french.replace(" ", "\n") }
pub fn lists() -> WordLists { WordLists.new(english_list(), french_list()) }

pub const wide_pair = "The road is closed to all.    La route est fermée au public."
pub const wide_pair_read = "The road is closed to all. | La route est fermée au public."

pub fn centred(text: Str, page_width: Int = 60) -> Text {
  " ".repeat((page_width - text.char_count()) / 2) + text
}

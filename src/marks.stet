// The names by which JUnit XML marks a test as failed, retried or skipped. A test with no mark has
// passed.
import ./reports { Outcome }

// Where a name is found, which decides how it may be spelled.
pub type Place =
  | attribute  // as a test's `status` or `result`
  | child      // as the name of a test's direct child
  | elsewhere  // as the name of any other element

// A mark is a word for an outcome, one of JUnit's own elements, or both.
type Form = word | element | both

const marks: [(Str, Outcome, Form)] = [
  ("failure", :failed, :both),
  ("error", :failed, :both),
  ("skipped", :skipped, :both),
  ("rerunFailure", :failed, :element),
  ("rerunError", :failed, :element),
  ("flakyFailure", :mixed, :element),
  ("flakyError", :mixed, :element),
  ("fail", :failed, :word),
  ("failed", :failed, :word),
  ("errored", :failed, :word),
  ("timeout", :failed, :word),
  ("skip", :skipped, :word),
  ("notrun", :skipped, :word),
  ("disabled", :skipped, :word),
  ("ignored", :skipped, :word),
  ("pending", :skipped, :word),
  ("suppressed", :skipped, :word),
]

// Every element of a report is looked up, so it's only compared with the marks that begin as it
// does.
const marks_by_first_byte =
  List.filled_by(256, byte => marks.filter(mark => mark.0[0] == u8(byte).lower_ascii()))

// These are known, but are no marks: they neither outweigh one nor excuse an unknown word.
const pass_words = ["", "run", "completed", "pass", "passed", "success", "successful", "ok"]

pub fn is_pass_word(word: Str) -> Bool { pass_words.any(known => is_in_any_case(word, known)) }

// Returns the outcome that this name marks, or none if it says nothing in that place.
pub inline fn mark_of(name: Str, place: Place) -> Outcome? {
  given = if place == :child { name.cut_last(':').1 else name } else { name }
  for (mark, outcome, form) in marks_by_first_byte[try given.get(0)] {
    is_match = match place {
      :attribute => form != :element and is_in_any_case(given, mark)
      :child => is_in_any_case(given, mark)
      // Only the exact names count here, since a test's output may hold any XML.
      :elsewhere => form != :word and given == mark
    }

    if is_match { return outcome }
  }

  none
}

// Most names are in their usual case, which is quicker to compare.
fn is_in_any_case(name: Str, usual: Str) -> Bool {
  name == usual or name.equals_no_case_ascii(usual)
}

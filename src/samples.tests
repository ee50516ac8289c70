// Sentences and drafts that several modules' tests share.
import ./comparison { Comparison }
import ./draft { Draft }
import ./prose { Vocabulary }

pub const keys = "Each station shall replace its session key once every hour."
pub const logs = "An operator may export the audit log as signed text."
pub const power = "Transmit power should fall when a nearby radar is detected on the channel."
pub const clock = "Clocks drift by at most twenty parts per million."
pub const reserved = "Reserved bits shall be set to zero and ignored on receipt."

// Numbers the clauses from 1.
pub fn draft_text(clauses: [Text]) -> Text {
  List.filled_by(clauses.size, at => "# {at + 1} {clauses[at]}\n").join("\n")
}

pub fn compare_with(before: [Text], after: [Text], edit vocabulary: Vocabulary) -> Comparison {
  old_draft = Draft.parse(draft_text(before), edit vocabulary)
  Comparison.new(old_draft, Draft.parse(draft_text(after), edit vocabulary))
}

pub fn compare(before: [Text], after: [Text]) -> Comparison {
  var vocabulary = Vocabulary.new()
  compare_with(before, after, edit vocabulary)
}

// The work is quadratic, so generated drafts stay small. test/full_size.py has the large ones.
pub type Picks = List<u8> where it.size <= 200

// Makes at least one clause out of very few words, so that wording is often repeated.
pub fn repetitive_clauses(picks: [u8]) -> List<Text> {
  parts: List<Text> = ["A ", "B ", "C ", "D ", "Shall ", "May ", "E. ", "F. ", "A B C D. ", "/"]
  picks.map(pick => parts[Int(pick) % parts.size]).join("").split('/').map(clause => "{clause}")
}

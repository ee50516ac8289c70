// Runs the steps of a comparison without the command, and returns what they decide.
//
// A draft is either a list of clauses, which are numbered from 1, or an outline, as
// `samples.outline_text` takes it.
import ./comments { Comment, Fate }
import ./comparison { Comparison }
import ./homes { Homes }
import ./keyword_warnings
import ./placement { Placement }
import ./remarks
import ./samples { compare, compare_outlines }
import ./tracking { Tracking }
import ./warnings/report

fn place(tracked: Tracking, old_homes: Homes, clause: Str, quote: Str) -> List<Placement> {
  placement.place(tracked, old_homes, Comment { id: "A", clause, quote, cells: [] })
}

// Returns a comment's new clause, its candidates or the reason that it's orphaned.
pub fn outcome(before: [Text], after: [Text], quote: Str = "", clause: Str = "1") -> Text {
  outcome_in(compare(before, after), quote, clause)
}

pub fn outline_outcome(before: Str, after: Str, quote: Str = "", clause: Str = "1") -> Text {
  outcome_in(compare_outlines(before, after), quote, clause)
}

fn outcome_in(take compared: Comparison, quote: Str, clause: Str) -> Text {
  tracked = Tracking.new(compared)
  match place(tracked, Homes.new(tracked), clause, quote) {
    [] => "unknown_clause"
    [placed] => match placed.outcome {
      :orphaned(reason) => reason.name
      :sure(to) => tracked.compared.new_draft.number(to)
      :undecided(candidates) => "ask {tracked.compared.new_draft.numbers(candidates)}"
    }
    else => panic("it isn't a list")
  }
}

// Returns what becomes of a comment on the old draft's only clause, with its note.
pub fn fate_of(before: Str, after: [Text], quote: Str = "") -> Fate {
  fates(Tracking.new(compare([before], after)), ["1"], [quote])[0]
}

// The same, for a comment on clause 1 of an outline.
pub fn outline_fate(before: Str, after: Str, quote: Str = "") -> Fate {
  fates(Tracking.new(compare_outlines(before, after)), ["1"], [quote])[0]
}

// Returns the fate of a comment with each of these quotes, for each of the citations in turn.
pub fn fates(tracked: Tracking, citations: [Text], quotes: [Text]) -> List<Fate> {
  old_homes = Homes.new(tracked)
  placements =
    citations.flat_map(clause => quotes.map(quote => place(tracked, old_homes, clause, quote)))
  remarks.fates(tracked, old_homes, keyword_warnings.find(tracked), placements)
}

// Returns the lines of the warnings about keywords.
pub fn report_lines(before: [Text], after: [Text]) -> List<Text> {
  report_on(Tracking.new(compare(before, after)))
}

fn report_on(tracked: Tracking) -> List<Text> {
  text = report.write(tracked.compared, keyword_warnings.find(tracked)).join("")
  text.lines().map(line => "{line}")
}

// Returns just the first line of each.
pub fn headlines(before: [Text], after: [Text]) -> List<Text> {
  report_lines(before, after).filter(is_headline)
}

fn is_headline(line: Text) -> Bool { line.size > 0 and line[0] != ' ' }

// Returns those, and the fate of a comment with each of these quotes on each old clause.
pub fn results(before: [Text], after: [Text], quotes: [Text]) -> (List<Text>, List<Fate>) {
  tracked = Tracking.new(compare(before, after))
  (
    report_on(tracked).filter(is_headline),
    fates(tracked, List.filled_by(before.size, at => "{at + 1}"), quotes),
  )
}

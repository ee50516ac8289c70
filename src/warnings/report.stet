// Writes the warnings about keywords, as warnings.txt has them.
import /src/batches
import /src/comparison { Comparison }
import /src/keyword_warnings { Warning }
import /src/prose { Span }
import ./excerpts
import ./reading { Reading }

// Returns the text in pieces.
pub fn write(compared: Comparison, warnings: [Warning]) -> List<Text> {
  batches.map(warnings.size, (start, end) => {
    var text = Text()
    for at in start..end {
      if at > 0 { text.push('\n') }
      describe(compared, warnings[at], edit text)
    }

    text
  })
}

fn describe(compared: Comparison, warning: Warning, edit text: Text) {
  match warning {
    :changed(before, after) => describe_change(
      old_side(compared, before.clause, source => excerpts.for_change(source, before.span)),
      new_side(compared, after.clause, target => excerpts.for_change(target, after.span)),
      edit text,
    )
    :reframed(before, after) | :transferred(before, after) => describe_change(
      old_side(compared, before.place.clause, _ => before.parts),
      new_side(compared, after.place.clause, _ => after.parts),
      edit text,
    )
    :removed(before) => {
      was = old_side(compared, before.clause, source => {
        excerpts.for_removal_or_addition(source, before.span)
      })

      text.add("Removed: {was.keywords} (old {was.number})\n  old: {was.text}\n")
    }
    :added(after) => {
      now = new_side(compared, after.clause, target => {
        excerpts.for_removal_or_addition(target, after.span)
      })

      text.add("Added: {now.keywords} (new {now.number})\n  new: {now.text}\n")
    }
  }
}

fn describe_change(was: Side, now: Side, edit text: Text) {
  change = if was.keywords == now.keywords {
    "the words around {now.keywords}"
  } else {
    "{was.keywords} -> {now.keywords}"
  }

  text.add("Changed: {change} (old {was.number}, new {now.number})\n")
  text.add("  old: {was.text}\n  new: {now.text}\n")
}

// What a warning says about one of the drafts.
data Side { number: Text, keywords: Text, text: Text }

// `pick` returns the parts of the clause to show.
fn old_side(compared: Comparison, from: Int, pick: fn(Reading) -> List<Span>) -> Side {
  source = reading.of_old(compared, from)
  Side.new(compared.old_draft.number(from), source, pick(source))
}

fn new_side(compared: Comparison, to: Int, pick: fn(Reading) -> List<Span>) -> Side {
  target = reading.of_new(compared, to)
  Side.new(compared.new_draft.number(to), target, pick(target))
}

fn Side.new(take number: Text, clause: Reading, parts: [Span]) -> Side {
  names = clause.keywords_in(parts).map(keyword => keyword.spelling()).join(" ")
  Side {
    number,
    keywords: if names.is_empty() { "(none)" } else { names },
    text: parts.map(part => clause.wording.excerpt(part)).join(": "),
  }
}

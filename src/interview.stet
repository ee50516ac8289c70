// Asks the editor about ties at the terminal.
import io
import printf
import unicode
import ./choices { Question }
import ./comparison { Comparison }
import ./draft { Draft }

const max_answer_bytes = 1 << 16
const excerpt_columns = 160

// Shows each open question in turn, and asks until it gets an answer that was offered, which
// becomes the question's choice. A blank line skips one question, and the end of the input skips
// the rest.
pub fn ask(compared: Comparison, edit questions: [Question]) {
  claim choices.ask_the_same(questions, old questions)

  for edit question in questions {
    if question.choice is not none { continue }
    show(compared, question)
    loop {
      io.write_stdout("Choose {question.valid_answers(compared.new_draft)} (Enter to skip): ")
      line = io.read_stdin_line(max_answer_bytes) else return
      answer = line.utf8_lossy()
      if answer.is_blank() or question.answer(compared.new_draft, answer) { break }
    }
  }
}

fn show(compared: Comparison, question: Question) {
  print_excerpt("Comment {question.comment.cells.join(" | ")}")
  if question.is_in_list {
    Console.print(
      "  This is only about its clause {compared.old_draft.number(question.subject.cited)}."
    )
  }

  for anchor in question.subject.anchors {
    print_excerpt("  was on {describe(compared.old_draft, anchor.from)}")
  }

  for to in question.candidates { print_excerpt("  fits {describe(compared.new_draft, to)}") }
}

// The candidates often read the same, so their parents' titles are what tells them apart.
fn describe(described: Draft, position: Int) -> Text {
  var name = described.number(position)
  if described.parent(position) is some(parent) {
    above = described.clauses[parent].prose
    if above.title() is some(title) { name.add(" (in {above.excerpt(title)})") }
  }

  wording = described.clauses[position].prose
  if wording.words.is_empty() { return name }
  "{name}: {wording.excerpt(wording.whole())}"
}

fn print_excerpt(text: Str) {
  Console.print(unicode.truncate(printf.replace_control_chars(text), excerpt_columns))
}

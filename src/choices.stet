// The questions that only the editor can answer, and the file that holds the answers.
import csv
import ./comments { Comment }
import ./draft { Draft }
import ./placement { Anchor, Placement }

pub const orphan_answer = "orphan"

pub type Choice = clause(Int) | orphan

pub type Question {
  pub readonly comment: Comment,
  pub readonly anchor: Anchor,
  pub readonly candidates: List<Int>,
  pub readonly choice: Choice? = none,
}
  // Only a clause that was offered can be chosen.
  claim if @choice is some(:clause(to)) { @candidates.has(to) }

pub type ChoiceError =
  | not_asked(line: Int, id: Text)
  | answered_twice(line: Int, id: Text)
  | not_offered(line: Int, offered: Text)

pub ChoiceError is Shown {
  fn text(self) -> Text {
    match self {
      :not_asked(line, id) => "line {line}: there's no question about a comment {id}"
      :answered_twice(line, id) => "line {line}: comment {id} already has a choice"
      :not_offered(line, offered) => "line {line}: the choice has to be {offered}"
    }
  }
}

// `placements` has an item for each comment.
pub fn find_questions(all_comments: [Comment], placements: [Placement]) -> List<Question> {
  var questions = List<Question>()
  for at, placed in placements {
    if placed is :undecided(anchor, candidates) {
      questions.push(Question { comment: all_comments[at], anchor, candidates })
    }
  }

  questions
}

pub fn Question.valid_answers(self, new_draft: Draft) -> Text {
  "{new_draft.numbers(@candidates)} or {orphan_answer}"
}

// Returns false if the answer isn't one of those on offer.
pub fn Question.answer(edit self, new_draft: Draft, text: Str) -> Bool {
  if text.trim().equals_no_case_ascii(orphan_answer) {
    @choice = Choice.orphan
    return true
  }

  to = new_draft.find(text) else return false
  if not @candidates.has(to) { return false }
  @choice = Choice.clause(to)
  true
}

// Returns a comment's placement once any answer about it is taken into account.
pub fn resolve(id: Str, placed: Placement, questions: [Question]) -> Placement {
  // Nothing but the editor's choice for this comment gives it a new destination.
  claim if result is :sure(_, to) {
    result == placed
      or any asked in questions { asked.comment.id == id and asked.choice == Choice.clause(to) }
  }

  question = questions.first_where(asked => asked.comment.id == id) else return placed
  match question.choice {
    none => placed
    some(:clause(to)) => :sure(question.anchor, to)
    some(:orphan) => :orphaned(:by_choice)
  }
}

// Answered questions are kept, so that the latest file is all that the next run needs.
pub fn to_csv(questions: [Question], new_draft: Draft) -> Text {
  var out = csv.Writer.for_programs(',')
  out.write_row(["id", "old_clause", "candidates", "choice"])
  for asked in questions {
    choice: Text = match asked.choice {
      none => ""
      some(:clause(to)) => new_draft.number(to)
      some(:orphan) => orphan_answer
    }

    offered = new_draft.numbers(asked.candidates)
    out.write_row([asked.comment.id, asked.comment.clause, offered, choice])
  }

  out.take_text()
}

// An answer that doesn't fit is refused, since the file may be about other drafts.
pub fn read_answers(text: Str, new_draft: Draft, edit questions: [Question]) {
  var reader = csv.named_reader(text, comments.find_separator(text))
  id_column = comments.required_column(reader.names, "id")
  choice_column = comments.required_column(reader.names, "choice")
  while reader.next() {
    (id, choice) = (reader.row[id_column].trim(), reader.row[choice_column].trim())
    if choice.is_empty() { continue }

    edit question = questions.first_where(asked => asked.comment.id == id)
      else fail ChoiceError.not_asked(reader.line, id)
    if question.choice is not none { fail ChoiceError.answered_twice(reader.line, id) }
    if not question.answer(new_draft, choice) {
      fail ChoiceError.not_offered(reader.line, question.valid_answers(new_draft))
    }
  }
}

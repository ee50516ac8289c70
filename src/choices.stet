// The questions that only the editor can answer, and the file that holds the answers.
import csv
import ./comments { Comment }
import ./comparison { Comparison }
import ./draft { Draft }
import ./placement { Outcome, Placement, Subject }

pub const orphan_answer = "orphan"

pub type Choice = clause(Int) | orphan

// A comment that lists several clauses can have a question about each.
pub type Question {
  pub readonly comment: Comment,
  pub readonly subject: Subject,
  pub readonly is_in_list: Bool,
  pub readonly candidates: List<Int>,
  pub readonly choice: Choice? = none,
}
  // Only a clause that was offered can be chosen.
  claim if @choice is some(:clause(to)) { @candidates.has(to) }

// Whether these are the same question, whatever has been chosen since.
pub spec fn Question.asks_the_same(self, other: Question) -> Bool {
  @comment == other.comment
    and @subject == other.subject
    and @is_in_list == other.is_in_list
    and @candidates == other.candidates
}

pub spec fn ask_the_same(questions: [Question], others: [Question]) -> Bool {
  questions.size == others.size and every at, asked in questions { asked.asks_the_same(others[at]) }
}

fn Question.is_about(self, id: Str, cited: Int) -> Bool {
  @subject.cited == cited and @comment.id == id
}

// Whether each undecided placement has one question, with its own candidates, and no other has any.
pub spec fn are_questions_for(
  questions: [Question],
  all_comments: [Comment],
  placements: [List<Placement>],
) -> Bool {
  placements.size == all_comments.size
    and ask_once(questions)
    and every at, comment in all_comments {
      every placed in placements[at] { is_asked_rightly(questions, comment.id, placed) }
    }
}

spec fn ask_once(questions: [Question]) -> Bool {
  every later in 0..questions.size {
    every earlier in 0..later {
      not questions[earlier].is_about(questions[later].comment.id, questions[later].subject.cited)
    }
  }
}

spec fn is_asked_rightly(questions: [Question], id: Str, placed: Placement) -> Bool {
  (placed.outcome is not :undecided(_)
      or any asked in questions { asked.is_about(id, placed.subject.cited) })
    and every asked in questions {
      not asked.is_about(id, placed.subject.cited)
        or placed.outcome is :undecided(candidates)
          and asked.subject == placed.subject
          and asked.candidates == candidates
    }
}

pub type ChoiceError =
  | not_asked(line: Int, id: Text)
  | clause_not_asked(line: Int, id: Text, asked: Text)
  | answered_twice(line: Int, id: Text)
  | not_offered(line: Int, offered: Text)

pub ChoiceError is Shown {
  fn text(self) -> Text {
    match self {
      :not_asked(line, id) => "line {line}: there's no question about a comment {id}"
      :clause_not_asked(line, id, asked) => "line {line}: old_clause has to name a clause that comment {id} has a question about: {asked}"
      :answered_twice(line, id) => "line {line}: comment {id} already has a choice"
      :not_offered(line, offered) => "line {line}: the choice has to be {offered}"
    }
  }
}

// `placements` has an item for each comment.
pub fn find_questions(all_comments: [Comment], placements: [List<Placement>]) -> List<Question> {
  proved require placements.size == all_comments.size and comments.have_distinct_ids(all_comments)
  proved require every listed in placements { placement.cite_once(listed) }
  claim are_questions_for(result, all_comments, placements)

  // The program makes no choice for the editor.
  claim every asked in result { asked.choice is none }

  var questions = List<Question>()
  for at, comment in all_comments {
    invariant every asked in questions {
      asked.choice is none
        and every later in at..all_comments.size { asked.comment.id != all_comments[later].id }
    }

    invariant every done in 0..at {
      every placed in placements[done] {
        is_asked_rightly(questions, all_comments[done].id, placed)
      }
    }

    questions.append(questions_for(comment, placements[at]))
  }

  questions
}

fn questions_for(comment: Comment, placements: [Placement]) -> List<Question> {
  proved require placement.cite_once(placements)
  claim ask_once(result)
  claim every asked in result { asked.comment.id == comment.id and asked.choice is none }
  claim every placed in placements { is_asked_rightly(result, comment.id, placed) }

  is_in_list = placements.size > 1
  var questions = List<Question>()
  for at, placed in placements {
    invariant every asked in questions {
      every later in at..placements.size { asked.subject.cited != placements[later].subject.cited }
    }

    if placed.outcome is :undecided(candidates) {
      questions.push(Question { comment, subject: placed.subject, is_in_list, candidates })
    }
  }

  questions
}

pub fn Question.valid_answers(self, new_draft: Draft) -> Text {
  "{new_draft.numbers(@candidates)} or {orphan_answer}"
}

// Returns false if the answer isn't one of those on offer.
pub fn Question.answer(edit self, new_draft: Draft, text: Str) -> Bool {
  claim @asks_the_same(old self)

  // The choice is the clause that the editor named, and any of the candidates is accepted.
  spec is_orphan = text.trim().equals_no_case_ascii(orphan_answer)
  claim result == (is_orphan or new_draft.find(text) is some(to) and @candidates.has(to))
  claim if not result {
    @choice == old @choice
  } else if is_orphan {
    @choice == Choice.orphan
  } else {
    @choice is some(:clause(to)) and new_draft.find(text) == to
  }

  if text.trim().equals_no_case_ascii(orphan_answer) {
    @choice = Choice.orphan
    return true
  }

  to = new_draft.find(text) else return false
  if not @candidates.has(to) { return false }
  @choice = Choice.clause(to)
  true
}

// Returns the placements once the answers are taken into account.
pub fn resolve_all(
  all_comments: [Comment],
  placements: [List<Placement>],
  questions: [Question],
) -> List<List<Placement>> {
  proved require are_questions_for(questions, all_comments, placements)
  claim result.size == placements.size
  claim every at, listed in placements {
    result[at].size == listed.size and every n, placed in listed {
      result[at][n].subject == placed.subject
        and obeys_choice(questions, all_comments[at].id, placed, result[at][n].outcome)
    }
  }

  List.filled_by(placements.size, at => placements[at].map(placed => {
    Placement { ..placed, outcome: resolve(all_comments[at].id, placed, questions) }
  }))
}

// Only an undecided placement is affected, and it goes just where the editor chose, if anywhere.
spec fn obeys_choice(questions: [Question], id: Str, placed: Placement, resolved: Outcome) -> Bool {
  if placed.outcome is :undecided(candidates) {
    every asked in questions {
      not asked.is_about(id, placed.subject.cited) or match asked.choice {
        none => resolved == placed.outcome
        some(:clause(to)) => candidates.has(to) and resolved == :sure(to)
        some(:orphan) => resolved == :orphaned(:by_choice)
      }
    }
  } else {
    resolved == placed.outcome
  }
}

fn resolve(id: Str, placed: Placement, questions: [Question]) -> Outcome {
  // Nothing but the editor's choice for this comment and clause gives it a new destination.
  claim if result is :sure(to) {
    result == placed.outcome or any asked in questions {
      asked.is_about(id, placed.subject.cited) and asked.choice == Choice.clause(to)
    }
  }

  if placed.outcome is not :undecided(_) { return placed.outcome }
  question = questions.first_where(asked => asked.is_about(id, placed.subject.cited))
    else panic("each undecided placement has a question")
  match question.choice {
    none => placed.outcome
    some(:clause(to)) => :sure(to)
    some(:orphan) => :orphaned(:by_choice)
  }
}

// Answered questions are kept, so that the latest file is all that the next run needs.
pub fn to_csv(questions: [Question], compared: Comparison) -> Text {
  (old_draft, new_draft) = (compared.old_draft, compared.new_draft)
  var out = csv.Writer.for_programs(',')
  out.write_row(["id", "old_clause", "candidates", "choice"])
  for asked in questions {
    choice: Text = match asked.choice {
      none => ""
      some(:clause(to)) => new_draft.number(to)
      some(:orphan) => orphan_answer
    }

    cited = if asked.is_in_list {
      old_draft.number(asked.subject.cited)
    } else {
      asked.comment.clause
    }

    offered = new_draft.numbers(asked.candidates)
    out.write_row([asked.comment.id, cited, offered, choice])
  }

  out.take_text()
}

// An answer that doesn't fit is refused, since the file may be about other drafts.
pub fn read_answers(text: Str, compared: Comparison, edit questions: [Question]) {
  claim ask_the_same(questions, old questions)

  var reader = csv.named_reader(text, comments.find_separator(text))
  id_column = comments.required_column(reader.names, "id")
  choice_column = comments.required_column(reader.names, "choice")
  while reader.next() {
    (id, choice) = (reader.row[id_column].trim(), reader.row[choice_column].trim())
    if choice.is_empty() { continue }

    var at = questions.find_where(asked => asked.comment.id == id)
      else fail ChoiceError.not_asked(reader.line, id)
    if questions[at].is_in_list { at = find_in_list(questions, compared.old_draft, id, reader) }

    edit question = questions[at]
    if question.choice is not none { fail ChoiceError.answered_twice(reader.line, id) }
    if not question.answer(compared.new_draft, choice) {
      fail ChoiceError.not_offered(reader.line, question.valid_answers(compared.new_draft))
    }
  }
}

// Returns the position of the question that the reader's row answers, for a comment with a list.
// The row needn't name its clause if only one was asked about.
fn find_in_list(questions: [Question], old_draft: Draft, id: Str, reader: csv.Reader) -> Int {
  column = comments.optional_column(reader.names, "old_clause")
  named: Str = if column is some(at) { reader.row[at] } else { "" }
  all_cited =
    questions.filter_map(asked => if asked.comment.id == id { asked.subject.cited } else { none })
  wanted: Int? = if named.is_blank() and all_cited is [only] { only } else { old_draft.find(named) }
  questions.find_where(asked => wanted is some(cited) and asked.is_about(id, cited))
    else fail ChoiceError.clause_not_asked(reader.line, id, old_draft.numbers(all_cited))
}

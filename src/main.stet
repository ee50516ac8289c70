// The command: reads the files, and saves the results. No other module reads or writes files.
import cli
import cores
import file_trees
import io
import parallel
import system
import ./choices
import ./clause_table
import ./comments { Sheet }
import ./comparison { Comparison }
import ./homes { Homes }
import ./interview
import ./keyword_warnings
import ./outline { Outline }
import ./placement { Placement }
import ./remarks
import ./standing_warnings
import ./tracking { Tracking }
import ./warnings/report

const exit_choices_needed = 1
const exit_bad_input = 2
const exit_not_saved = 3

// Carries reviewers' comments from one draft to the next.
data Options {
  old_draft: cli.File,  // the draft that was reviewed, as plain text or Markdown
  new_draft: cli.File,  // the next draft
  sheet: cli.File,      // a CSV file with the columns id, clause and, optionally, quote
  out: cli.File,        // the folder to create for the results
  answers: cli.File?,   // the choices.csv of an earlier run, with its last column filled in
}

Options is cli.Cli {
  old_draft as "OLD",
  new_draft as "NEW",
  sheet as "COMMENTS",
  out as "-o --out FOLDER",
  answers as "--choices FILE"
}

// Each case holds the message for the user.
type Failure = bad_input(Text) | not_saved(Text)

data ResultFile { name: Text, pieces: List<Text> }

// An answer only ever comes from the editor's file or terminal.
claim never uses choices.Question.answer except [choices.read_answers, interview.ask]

// Only `save` changes any file.
claim never uses files except [files.read, save]

fn main() -> u8 {
  // On large drafts this saves about 4% of the time, and takes a quarter more memory.
  cores.use_huge_pages()
  options = cli.read<Options>("carry") catch e { return cli.report(e) }
  run(options) catch failure {
    match failure {
      :bad_input(message) => io.report(exit_bad_input, "carry: {system.unquoted_line(message)}")
      :not_saved(message) => io.report(exit_not_saved, "carry: {system.unquoted_line(message)}")
    }
  }
}

fn run(options: Options) -> u8 {
  check_is_free(options.out.path())
  (old_draft, new_draft, sheet) = load_inputs(options)
  report_skips(options.old_draft, old_draft)
  report_skips(options.new_draft, new_draft)
  tracked = Tracking.new(Comparison.new(old_draft, new_draft, cores.count()))
  old_homes = Homes.new(tracked)
  found = parallel.map(sheet.comments, comment => placement.place(tracked, old_homes, comment))
  var questions = choices.find_questions(sheet.comments, found)
  if options.answers is some(file) {
    load(file, text => choices.read_answers(text, tracked.compared, edit questions))
  }

  if Terminal.is_terminal(:input) and Terminal.is_terminal(:output) {
    interview.ask(tracked.compared, edit questions) catch e { fail Failure.bad_input(e.unquoted()) }
  }

  placements = choices.resolve_all(sheet.comments, found, questions)
  (warnings, shifts) = parallel.both_complete(
    () => keyword_warnings.find(tracked),
    () => standing_warnings.find(tracked, old_homes),
  )

  (lists, (table_text, warnings_text)) = parallel.both_complete(
    () => sheet.to_csv(remarks.fates(tracked, old_homes, warnings, placements)),
    () => parallel.both_complete(
      () => clause_table.to_csv(tracked, old_homes),
      () => report.write(tracked.compared, warnings)
        + standing_warnings.report(tracked.compared, shifts, not warnings.is_empty()),
    ),
  )

  save(options.out.path(), [
    ResultFile { name: "relocated.csv", pieces: [lists.relocated] },
    ResultFile { name: "orphaned.csv", pieces: [lists.orphaned] },
    ResultFile { name: "choices.csv", pieces: [choices.to_csv(questions, tracked.compared)] },
    ResultFile { name: "clauses.csv", pieces: table_text },
    ResultFile { name: "warnings.txt", pieces: warnings_text },
  ])

  print_summary(placements, warnings.size + shifts.size, options.out.path())
  if questions.any(question => question.choice is none) { exit_choices_needed } else { 0 }
}

fn report_skips(file: cli.File, outlined: Outline) {
  for skip in outlined.skips {
    Log.line("carry: {system.unquoted_line("{file.path()}: {skip}")}")
  }
}

fn print_summary(placements: [List<Placement>], warning_count: Int, folder: Path) {
  relocated = placements.count(placed => placement.is_relocated(placed))
  orphaned = placements.size - relocated
  total = placements.size.with_noun("comment", "comments")
  Console.print("{total}: {relocated} relocated, {orphaned} orphaned")
  Console.print("{warning_count.with_noun("warning", "warnings")} about words like shall and may")

  waiting = placements.count(placed => placement.is_waiting(placed))
  if waiting > 0 {
    Console.print("{waiting.with_noun("comment is", "comments are")} orphaned until you choose.")
    Console.print("Fill in choices.csv in {folder}, and pass it to another run with --choices.")
  }
}

type Input = draft(Outline) | sheet(Sheet) | refused(Failure)

// Reads the three files at once. If several are bad, the first of them is reported.
fn load_inputs(options: Options) -> (Outline, Outline, Sheet) {
  inputs = cores.map([0, 1, 2], at => {
    match at {
      0 => Input.draft(load(options.old_draft, (take text) => Outline.parse(text)))
      1 => Input.draft(load(options.new_draft, (take text) => Outline.parse(text)))
      else => Input.sheet(load(options.sheet, (take text) => Sheet.parse(text)))
    } catch failure {
      Input.refused(failure)
    }
  })

  var drafts = List<Outline>()
  for input in take inputs {
    match take input {
      :refused(failure) => fail failure
      :draft(outlined) => drafts.push(outlined)
      :sheet(sheet) => return (drafts.remove(0), drafts.remove(0), sheet)
    }
  }

  panic("the sheet comes last")
}

fn load<T: Owned, E: Shown>(file: cli.File, parse: fn(take Text) -> T fails E) -> T {
  text = io.read_text(file.path()) catch e { fail Failure.bad_input(e.unquoted()) }
  parse(text) catch e { fail Failure.bad_input("{file.path()}: {e}") }
}

// `save` would refuse the folder too, but only after all the work was done.
fn check_is_free(folder: Path) {
  exists = io.exists(folder) catch e { fail Failure.not_saved(e.unquoted()) }
  if exists {
    fail Failure.not_saved("{folder} already exists. Name a new folder for the results")
  }
}

// The folder appears with all of its files, or not at all.
fn save(folder: Path, files: [ResultFile]) {
  options = system.TreeOptions { max_total_bytes: Size.largest(), mode: 0o666 }
  file_trees.save_tree_with(folder, options, (edit tree) => {
    for file in files {
      tree.add_file(file.name, add => {
        for piece in file.pieces { add(piece) }
      })
    }
  }) catch e {
    fail Failure.not_saved("couldn't save the results: {e.operator_message()}")
  }
}

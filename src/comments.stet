// Reads the sheet of comments, and writes each comment to the relocated or the orphaned list.
import csv

// `cells` is the comment's whole row, exactly as it was read.
pub data Comment { id: Text, clause: Text, quote: Text, cells: List<Text> }

pub type Fate = relocated(clause: Text, note: Text) | orphaned(reason: Text)

pub type Sheet {
  pub readonly comments: List<Comment>,
  header: List<Text>,
  clause_column: Int,
  separator: csv.Separator,
  has_byte_order_mark: Bool,
}
  claim 0 <= @clause_column < @header.size

  // A comment's `clause` is what the reviewer wrote in that column.
  claim every comment in @comments {
    comment.cells.size == @header.size and comment.cells[@clause_column] == comment.clause
  }

pub type SheetError = bad_column(name: Text) | no_id(line: Int) | repeated_id(line: Int, id: Text)

pub SheetError is Shown {
  fn text(self) -> Text {
    match self {
      :bad_column(name) => "the first row needs exactly one column named {name}"
      :no_id(line) => "line {line}: the id is empty"
      :repeated_id(line, id) => "line {line}: the id {id} is used twice"
    }
  }
}

pub fn Sheet.parse(text: Str) -> Sheet {
  separator = find_separator(text)
  var reader = csv.named_reader(text, separator), comments = List<Comment>(), ids = Set<Text>()
  id_column = required_column(reader.names, "id")
  clause_column = required_column(reader.names, "clause")
  quote_column = optional_column(reader.names, "quote")
  while reader.next() {
    cells = reader.row
    if cells.all(cell => cell.is_blank()) { continue }

    id = cells[id_column].trim()
    if id.is_empty() { fail SheetError.no_id(reader.line) }
    if not ids.add(id) { fail SheetError.repeated_id(reader.line, id) }
    quote = if quote_column is some(column) { cells[column] } else { "" }
    comments.push(Comment { id, clause: cells[clause_column], quote, cells })
  }

  has_byte_order_mark = text.starts_with("\u{feff}")
  Sheet { comments, header: reader.names, clause_column, separator, has_byte_order_mark }
}

// Only the header is looked at, since the punctuation in comments can mislead the guess.
pub fn find_separator(text: Str) -> csv.Separator { csv.guess_separator(text.trim().cut('\n').0) }

pub fn required_column(header: [Text], name: Str) -> Int {
  claim if succeeds { 0 <= result < header.size }

  optional_column(header, name) else fail SheetError.bad_column(name)
}

fn optional_column(header: [Text], name: Str) -> Int? {
  names = header.map(written => written.trim().lower_ascii())
  if names.count(other => other == name) > 1 { fail SheetError.bad_column(name) }
  names.find_where(other => other == name)
}

pub data Lists<T> { relocated: T, orphaned: T }

// Returns the two CSV files. `fates` has an item for each comment.
pub fn Sheet.to_csv(self, fates: [Fate]) -> Lists<Text> {
  rows = divide(@comments, fates, @clause_column)
  Lists {
    relocated: @write(["old_clause", "carry_note"], rows.relocated),
    orphaned: @write(["carry_note"], rows.orphaned),
  }
}

// A row to write, and the position of the comment that it's for.
data Row { comment: Int, cells: List<Text> }

fn divide(comments: [Comment], fates: [Fate], clause_column: Int) -> Lists<List<Row>> {
  require fates.size == comments.size

  // Every comment is in exactly one row, in the list that its fate names, and no row is extra.
  claim every at in 0..comments.size {
    result.relocated.count(row => row.comment == at) == Int(fates[at] is :relocated(_, _))
      and result.orphaned.count(row => row.comment == at) == Int(fates[at] is :orphaned(_))
  }

  claim result.relocated.size + result.orphaned.size == comments.size

  // Only a relocated comment's clause is changed.
  claim every row in result.relocated { keeps_cells(row, comments, clause_column) }
  claim every row in result.orphaned { keeps_cells(row, comments, none) }

  // That becomes the one that was decided on, and the old one and the note are added beside it.
  claim every row in result.relocated {
    comments.get(row.comment) is some(comment)
      and fates[row.comment] is :relocated(clause, note)
      and row.cells.get(clause_column) == clause
      and row.cells.size == comment.cells.size + 2
      and row.cells[comment.cells.size] == comment.clause
      and row.cells[comment.cells.size + 1] == note
  }

  claim every row in result.orphaned {
    comments.get(row.comment) is some(comment)
      and fates[row.comment] is :orphaned(reason)
      and row.cells == comment.cells + [reason]
  }

  var relocated = List<Row>(), orphaned = List<Row>()
  for at, comment in comments {
    var cells = comment.cells
    match fates[at] {
      :relocated(clause, note) => {
        cells[clause_column] = clause
        cells.push(comment.clause)
        cells.push(note)
        relocated.push(Row { comment: at, cells })
      }
      :orphaned(reason) => {
        cells.push(reason)
        orphaned.push(Row { comment: at, cells })
      }
    }
  }

  Lists { relocated, orphaned }
}

spec fn keeps_cells(row: Row, comments: [Comment], except_column: Int?) -> Bool {
  comments.get(row.comment) is some(comment) and every column, cell in comment.cells {
    except_column == column or row.cells.get(column) == cell
  }
}

// A writer for people would put a ' before text that looks like a formula, which changes it.
fn Sheet.write(self, added_columns: [Text], rows: [Row]) -> Text {
  var out = csv.Writer.for_programs(@separator)
  out.write_row(@header + added_columns.map(name => @unused_column_name(name)))
  for row in rows { out.write_row(row.cells) }
  if @has_byte_order_mark { "\u{feff}{out.take_text()}" } else { out.take_text() }
}

// Comments that were carried from an earlier draft keep the columns that they got then.
fn Sheet.unused_column_name(self, name: Str) -> Text {
  var unused: Text = name, suffix = 1
  while @header.has(unused) {
    suffix += 1
    unused = "{name}_{suffix}"
  }

  unused
}

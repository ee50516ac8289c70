// Reads the sheet of comments, and writes each comment to the relocated or the orphaned list.
import csv
import system

// `cells` is the comment's whole row, exactly as it was read.
pub data Comment { id: Text, clause: Text, quote: Text, cells: List<Text> }

pub type Fate = relocated(clause: Text, note: Text) | orphaned(reason: Text)

pub type Sheet {
  pub readonly comments: List<Comment>,
  header: List<Text>,
  clause_column: Int,
  separator: csv.Separator,
  has_byte_order_mark: Bool,
}
  claim 0 <= @clause_column < @header.size

  // A comment's `clause` is what the reviewer wrote in that column.
  claim every comment in @comments {
    comment.cells.size == @header.size and comment.cells[@clause_column] == comment.clause
  }

  claim have_distinct_ids(@comments)

pub spec fn have_distinct_ids(comments: [Comment]) -> Bool {
  every later in 0..comments.size {
    every earlier in 0..later { comments[earlier].id != comments[later].id }
  }
}

pub type SheetError = bad_column(name: Text) | no_id(line: Int) | repeated_id(line: Int, id: Text)

pub SheetError is Shown {
  fn text(self) -> Text {
    match self {
      :bad_column(name) => "the first row needs exactly one column named {name}"
      :no_id(line) => "line {line}: the id is empty"
      :repeated_id(line, id) => "line {line}: the id {id} is used twice"
    }
  }
}

pub fn Sheet.parse(text: Str) -> Sheet {
  // The comments are the rows of the file that aren't blank, cell for cell.
  claim if succeeds and csv.rows(text, result.separator) returns table {
    table.first() == result.header
      and result.comments.map(comment => comment.cells)
        == table[1..].filter(cells => not is_blank_row(cells))
  }

  separator = find_separator(text)
  spec whole = csv.table_of(csv.without_bom(text, true), separator)
  var reader = csv.named_reader(text, separator), comments = List<Comment>(), ids = Set<Text>()
  id_column = required_column(reader.names, "id")
  clause_column = required_column(reader.names, "clause")
  quote_column = optional_column(reader.names, "quote")
  spec var rows: List<List<Text>> = []
  proof csv.table_splits_at_first_record(reader.names, csv.without_bom(text, true), separator)
  while reader.next() {
    invariant comments.map(comment => comment.cells)
      == rows.filter(cells => not is_blank_row(cells))
    invariant rows.size < whole.size
      and whole[rows.size + 1..] == csv.table_of(reader.remaining(), separator)
    invariant every at, cells in rows { is_same_row(cells, whole[at + 1]) }
    invariant have_distinct_ids(comments) and every comment in comments { ids.has(comment.id) }
    invariant is_same_row(reader.names, whole[0])
    invariant reader.separator_byte() == separator and not reader.is_exact()

    cells = reader.row
    spec rows = rows + [cells]
    if is_blank_row(cells) { continue }

    id = cells[id_column].trim()
    if id.is_empty() { fail SheetError.no_id(reader.line) }
    if not ids.add(id) { fail SheetError.repeated_id(reader.line, id) }
    quote = if quote_column is some(column) { cells[column] } else { "" }
    comments.push(Comment { id, clause: cells[clause_column], quote, cells })
  }

  prove rows.size + 1 == whole.size
  proof rows_are_the_table(text, separator, [reader.names] + rows)

  has_byte_order_mark = text.starts_with("\u{feff}")
  Sheet { comments, header: reader.names, clause_column, separator, has_byte_order_mark }
}

fn is_blank_row(cells: [Text]) -> Bool { cells.all(cell => cell.is_blank()) }

spec fn is_same_row(cells: [Text], bytes: [List<u8>]) -> Bool {
  cells.size == bytes.size and every at in 0..cells.size { cells[at] == bytes[at] }
}

proof fn rows_are_the_table(text: Str, separator: csv.Separator, rows: [List<Text>]) {
  spec whole = csv.table_of(csv.without_bom(text, true), separator)

  require rows.size == whole.size, every at, cells in rows { is_same_row(cells, whole[at]) }

  claim if csv.rows(text, separator) returns table { table == rows }
}

// Returns the one that gives the header an id column. If none does, the file will be refused, and a
// guess makes the reason likelier to be the real one.
pub fn find_separator(text: Str) -> csv.Separator {
  // The tab comes first, since with another separator it would be trimmed from the name.
  separators: [csv.Separator; 4] = ['\t', ',', ';', '|']
  for separator in separators {
    reader = csv.named_reader(text, separator) catch _ { continue }
    if reader.names.any(name => name.trim().equals_no_case_ascii("id")) { return separator }
  }

  csv.guess_separator(text.trim().cut('\n').0)
}

pub fn required_column(header: [Text], name: Str) -> Int {
  claim if succeeds { 0 <= result < header.size }

  optional_column(header, name) else fail SheetError.bad_column(name)
}

pub fn optional_column(header: [Text], name: Str) -> Int? {
  names = header.map(written => written.trim().lower_ascii())
  if names.count(other => other == name) > 1 { fail SheetError.bad_column(name) }
  names.find_where(other => other == name)
}

pub data Lists<T> { relocated: T, orphaned: T }

// Returns the two CSV files. `fates` has an item for each comment.
pub fn Sheet.to_csv(self, fates: [Fate]) -> Lists<Text> {
  // Reading the files back gives just the rows that `divide` made.
  spec divided = divide(@comments, fates, @clause_column)
  require fates.size == @comments.size
  claim reads_back_as(result.relocated, @separator, divided.relocated)
  claim reads_back_as(result.orphaned, @separator, divided.orphaned)

  rows = divide(@comments, fates, @clause_column)
  Lists {
    relocated: @write(["old_clause", "carry_note"], rows.relocated),
    orphaned: @write(["carry_note"], rows.orphaned),
  }
}

// A row to write, and the position of the comment that it's for.
data Row { comment: Int, cells: List<Text> }

fn divide(comments: [Comment], fates: [Fate], clause_column: Int) -> Lists<List<Row>> {
  require fates.size == comments.size

  // Every comment is in exactly one row, in the list that its fate names, and no row is extra.
  claim every at in 0..comments.size {
    result.relocated.count(row => row.comment == at) == Int(fates[at] is :relocated(_, _))
      and result.orphaned.count(row => row.comment == at) == Int(fates[at] is :orphaned(_))
  }

  claim result.relocated.size + result.orphaned.size == comments.size

  // Only a relocated comment's clause is changed.
  claim every row in result.relocated { keeps_cells(row, comments, clause_column) }
  claim every row in result.orphaned { keeps_cells(row, comments, none) }

  // That becomes the one that was decided on, and the old one and the note are added beside it.
  claim every row in result.relocated {
    comments.get(row.comment) is some(comment)
      and fates[row.comment] is :relocated(clause, note)
      and row.cells.get(clause_column) == clause
      and row.cells.size == comment.cells.size + 2
      and row.cells[comment.cells.size] == comment.clause
      and row.cells[comment.cells.size + 1] == note
  }

  claim every row in result.orphaned {
    comments.get(row.comment) is some(comment)
      and fates[row.comment] is :orphaned(reason)
      and row.cells == comment.cells + [reason]
  }

  var relocated = List<Row>(), orphaned = List<Row>()
  for at, comment in comments {
    var cells = comment.cells
    match fates[at] {
      :relocated(clause, note) => {
        cells[clause_column] = clause
        cells.push(comment.clause)
        cells.push(note)
        relocated.push(Row { comment: at, cells })
      }
      :orphaned(reason) => {
        cells.push(reason)
        orphaned.push(Row { comment: at, cells })
      }
    }
  }

  Lists { relocated, orphaned }
}

spec fn keeps_cells(row: Row, comments: [Comment], except_column: Int?) -> Bool {
  comments.get(row.comment) is some(comment) and every column, cell in comment.cells {
    except_column == column or row.cells.get(column) == cell
  }
}

// Whether a file is valid CSV, with a header and then exactly these rows.
spec fn reads_back_as(text: [u8], separator: u8, rows: [Row]) -> Bool {
  body = csv.without_bom(text, true)
  table = csv.table_of(body, separator)
  csv.is_table(body, separator, system.no_limit)
    and table.size == rows.size + 1
    and every at, row in rows { is_same_row(row.cells, table[at + 1]) }
}

// A writer for people would put a ' before text that looks like a formula, which changes it.
fn Sheet.write(self, added_columns: [Text], rows: [Row]) -> Text {
  proved require every row in rows { row.cells.size > 0 }
  claim reads_back_as(result, @separator, rows)

  header = @header + added_columns.map(name => @unused_column_name(name))
  spec table: List<List<Text>> = [header] + rows.map(row => row.cells)
  var out = csv.Writer.for_programs(@separator)
  out.write_row(header)
  proof csv.written_table_grows(out.pending_text(), "", table, 0, out)
  for at, row in rows {
    invariant csv.is_written_table(out.pending_text(), table[..at + 1], @separator, false)

    spec before = out.pending_text()
    out.write_row(row.cells)
    proof csv.written_table_grows(out.pending_text(), before, table, at + 1, out)
  }

  proof csv.written_table_reads_back(out.pending_text(), table, @separator, false)
  text = out.take_text()
  if @has_byte_order_mark { "\u{feff}{text}" } else { text }
}

// Comments that were carried from an earlier draft keep the columns that they got then.
fn Sheet.unused_column_name(self, name: Str) -> Text {
  var unused: Text = name, suffix = 1
  while @header.has(unused) {
    suffix += 1
    unused = "{name}_{suffix}"
  }

  unused
}

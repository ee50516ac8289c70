test "any text comes out once, unchanged" (written: List<(Text, Bool)>) {
  awkward = each("", "=1+1", "\"a\",\r\n b;\n", "\u{feff} é\t")
  var input = "id,text,clause\n"
  var relocated: List<List<Text>> = [["id", "text", "clause", "old_clause", "carry_note"]]
  var orphaned: List<List<Text>> = [["id", "text", "clause", "carry_note"]]
  for at, (text, is_relocated) in written {
    csv.add_exact_row(edit input, ["{at}", awkward + text, "§4"], ',')
    if is_relocated {
      relocated.push(["{at}", awkward + text, "7", "§4", "note"])
    } else {
      orphaned.push(["{at}", awkward + text, "§4", "why"])
    }
  }

  fates = written.map(row => if row.1 { Fate.relocated("7", "note") } else { Fate.orphaned("why") })
  files = Sheet.parse(input).to_csv(fates)
  expect csv.rows(files.relocated, ',') == relocated and csv.rows(files.orphaned, ',') == orphaned
}

test "a sheet keeps its own style, and can be carried again" {
  once = Sheet.parse("\u{feff}ID; Clause\nA;1\n;\n").to_csv([:relocated("2", "")]).relocated
  expect once == "\u{feff}ID; Clause;old_clause;carry_note\r\nA;2;1;\r\n"
  expect Sheet.parse(once).to_csv([:relocated("3", "")]).relocated
    == "\u{feff}ID; Clause;old_clause;carry_note;old_clause_2;carry_note_2\r\nA;3;1;;2;\r\n"
}

test "semicolons in a comment aren't taken for the separator" {
  var input = "id,text,clause\n"
  csv.add_exact_row(edit input, ["0", "\"a\",\r\n b;\n;\n;a", "§4"], ',')
  expect Sheet.parse(input).comments.map(comment => comment.clause) == ["§4"]
}

test "a sheet in which comments could be lost or confused is refused" {
  expect Sheet.parse("id,text\n1,a") fails SheetError.bad_column("clause")
  expect Sheet.parse("id,clause,ID\n1,2,3") fails SheetError.bad_column("id")
  expect Sheet.parse("id,clause\n,4") fails SheetError.no_id(2)
  expect Sheet.parse("id,clause\n1,4\n1,5") fails SheetError.repeated_id(3, "1")
  expect Sheet.parse(each("id,clause\n1,\"4\n2,5", "id,clause\n1,4,5")) fails csv.ParseError { .. }
}

test "a line break or semicolons in a column's name don't hide the separator" {
  input = each(
    "\"MB/\nNC\";id;clause\nDE;A;4\n",
    "id,clause,type (ge;te;ed;other)\nA,4,te\n",
    "id\t,\tclause\nA\tte\t4\n",
  )
  expect Sheet.parse(input).comments.map(comment => comment.clause) == ["4"]
}

test "a sheet is read whatever its separator, and whatever its other columns are called" (
  picks: List<u8>,
) {
  separator: csv.Separator = each(',', ';', '\t', '|')
  pieces: List<Text> = ["a", "1", " ", ",", ";", "\t", "|", "\n", "\""]
  var header: List<Text> = ["ID", "clause"], row: List<Text> = ["A", "4"], input = ""
  column = each(0..3)
  header.insert(column, picks.map(pick => pieces[Int(pick) % pieces.size]).join(""))
  row.insert(column, "te")
  csv.add_exact_row(edit input, header, separator)
  csv.add_exact_row(edit input, row, separator)
  expect Sheet.parse(input).comments.map(comment => comment.cells) == [row]
}

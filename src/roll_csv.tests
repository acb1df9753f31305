table Piece | text: Str {
  letter    | "a"
  comma     | ","
  quote     | "\""
  cr        | "\r"
  lf        | "\n"
  space     | " "
  formula   | "="
  mark      | "'"
  bom       | "\u{feff}"
  replaced  | "\u{fffd}"
  escape    | "\u{10fe80}"
}

test "every name and identity survives saving and reading" (
  drawn: List<(List<Piece>, List<u8>, LastingIdentity?)>,
) {
  var rows = List<Row>()
  for (pieces, bytes, folder) in drawn {
    name = system.decode_file_name(concat([pieces.map(piece => piece.text).join(""), bytes]))
    if not name.is_empty() { rows.push(Row { name, stage: name, folder }) }
  }

  expect parse(encode(rows)) == rows
}

test "a spreadsheet's byte-order mark, quotes and line ends are read" {
  lines: List<Text> = [`"case","stage","folder"`, `"King, ""Bo""",on hold,`, "", "ada,x,d1-i2-b3"]
  ending = each("\n", "\r\n", "\r")
  text = each("", "\u{feff}") + lines.join(ending) + each("", ending)
  folder = LastingIdentity { inode: LastingInode { disk: 1, number: 2 }, born: 3 }
  expect parse(text) == [
    Row { name: `King, "Bo"`, stage: "on hold", folder: none },
    Row { name: "ada", stage: "x", folder },
  ]
}

test "whatever its names, a roll reads the same with each line end" (
  names: List<(Piece, List<Piece>)>,
  starts_blank: Bool,
) {
  var rows = List<Row>(), lines: List<Text> = ["case,stage,folder"]
  if starts_blank { lines.insert(0, "") }
  for (first, rest) in names {
    name = first.text + rest.map(piece => piece.text).join("")
    rows.push(Row { name, stage: "x", folder: none })
    lines.push(`"` + name.replace(`"`, `""`) + `",x,`)
  }

  ending = each("\n", "\r\n", "\r")
  text = each("", "\u{feff}") + lines.join(ending)
  expect parse(system.raw_name_bytes(text + each("", ending))) == rows

  line = lines.join("\n").count("\n") + 2
  expect parse(system.raw_name_bytes("{text}{ending}bo")) fails Malformed {
    line,
    mistake: :cell_count,
  }
}

test "a roll needs its header" {
  text = each("", "ada,x,\n", "case,stage\n", "stage,case,folder\n", "case,stage,folder,note\n")
  expect parse(text) fails Malformed { line: 1, mistake: :header }
}

test "a malformed row is reported with its line" {
  start = "case,stage,folder\n\"two\nlines\",x,\n\n"
  expect parse(start + each("bo", "bo,x", "bo,x,,")) fails Malformed {
    line: 5,
    mistake: :cell_count,
  }

  expect parse(start + each(",x,", "bo,,")) fails Malformed { line: 5, mistake: :empty_cell }
  expect parse(start + each("\"bo,x,\ncy,x,\n", "b\"o,x,", "b\ro,x,")) fails Malformed {
    line: 5,
    mistake: :not_csv,
  }

  expect parse(start + "bo,x," + each("12", "d1-i2", "d1-i2-b", "d1-i2-b3x")) fails Malformed {
    line: 5,
    mistake: :bad_folder,
  }
}

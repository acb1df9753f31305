// Writes and reads a roll as CSV, such as
//
//     case,stage,folder
//     ada,received,d0-i131075-b1799400000123456789
import csv
import system
import ./roll { LastingIdentity, LastingInode, Row }

const header: List<Text> = ["case", "stage", "folder"]

// A spreadsheet may add a byte-order mark, and put every cell in quotes.
pub const longest_header = "\u{feff}\"case\",\"stage\",\"folder\""

pub fn encode(rows: [Row]) -> List<u8> {
  var writer = csv.Writer.for_programs(',', line_ending: :lf)
  writer.write_row(header)
  for row in rows {
    writer.write_row([row.name, row.stage, folder_cell(row.folder)])
  }

  system.raw_name_bytes(writer.take_text())
}

// The letters stop a spreadsheet from taking it for a number or a date.
fn folder_cell(folder: LastingIdentity?) -> Text {
  some(LastingIdentity { inode, born }) = folder else return ""
  "d{inode.disk}-i{inode.number}-b{born}"
}

pub table Mistake | message: LogLine {
  header          | "the header has to be case,stage,folder"
  not_csv         | "a quote or a line end is out of place"
  cell_count      | "a row has to have three cells"
  empty_cell      | "a row needs a case and a stage"
  bad_folder      | "the folder has to be empty, or as it was saved"
}

pub data Malformed { line: Int, mistake: Mistake }

pub Malformed is Shown {
  fn text(self) -> LogLine { "line {@line} of the roll: {@mistake.message}" }
}

pub fn parse(contents: [u8]) -> List<Row> {
  parse_text(csv_text(contents)) catch csv.ParseError(e) {
    fail Malformed { line: e.line, mistake: :not_csv }
  }
}

pub fn begins_with_header(contents: [u8]) -> Bool {
  text = csv_text(contents)
  var reader = csv.reader(text, ',')
  read_header(edit reader) catch _ { false }
}

fn csv_text(contents: [u8]) -> Text {
  text = system.decode_file_name(contents)

  // A spreadsheet on a Mac may end its lines with CR alone. Only the first line can show that,
  // since a name may have either character in it.
  (first_line, some(rest)) = text.cut('\r') else return text
  if first_line.has('\n') or rest.starts_with("\n") { return text }
  csv.repair(text, ',', csv.Leniency { allow_lone_cr: true })
}

fn read_header(edit reader: csv.Reader) -> Bool { reader.next() and reader.row == header }

fn parse_text(text: Str) -> List<Row> {
  var reader = csv.reader(text, ','), rows = List<Row>()
  if not read_header(edit reader) { fail Malformed { line: reader.line, mistake: :header } }

  while reader.next() {
    row = parse_row(reader.row) catch mistake { fail Malformed { line: reader.line, mistake } }
    rows.push(row)
  }

  rows
}

fn parse_row(cells: [Text]) -> Row {
  [name, stage, folder] = cells else fail Mistake.cell_count
  if name.is_empty() or stage.is_empty() { fail Mistake.empty_cell }
  if folder.is_empty() { return Row { name, stage, folder: none } }
  identity = parse_folder(folder) else fail Mistake.bad_folder
  Row { name, stage, folder: identity }
}

fn parse_folder(cell: Str) -> LastingIdentity? {
  (disk, rest) = (try cell.strip_prefix("d")).cut_text("-i")
  (number, born) = (try rest).cut_text("-b")
  inode = LastingInode { disk: try disk.to_int(), number: try number.to_int() }
  LastingIdentity { inode, born: try born?.to_int() }
}

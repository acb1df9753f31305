// A roll says where a survey found each case. It's kept as CSV, such as
//
//     case,stage,folder
//     ada,received,d0-i131075-b1799400000123456789
import csv
import system
import ./census { Census, Folder, Identity }
import ./plan { Stage }

// A folder, and one of the stages that it counts toward.
pub data Row { name: Text, stage: Text, folder: Identity? }

const header: List<Text> = ["case", "stage", "folder"]

// What a folder is known by from one survey to the next. An inode alone may be another folder's by
// then.
pub fn lasting_identity(identity: Identity, desk_device: Int) -> Identity? {
  if identity.born is none { return none }
  Identity { ..identity, device: lasting_device(identity.device, desk_device) }
}

// A disk may get another number each time it's mounted, so the desk's own is always 0.
pub fn lasting_device(device: Int, desk_device: Int) -> Int {
  if device == desk_device { 0 } else { device }
}

// Returns the rows by name, and then in the plan's order.
pub fn of_census(stages: [Stage], census: Census, desk_device: Int) -> List<Row> {
  // Each folder is on the roll in each stage that it counts toward, and nothing else is.
  claim every identity, seen in census.folders {
    every at in seen.earliest..=seen.furthest {
      at < stages.size and result.has(Row {
        name: seen.name,
        stage: stages[at].name,
        folder: lasting_identity(identity, desk_device),
      })
    }
  }

  claim every row in result {
    any identity, seen in census.folders {
      row.name == seen.name
        and row.folder == lasting_identity(identity, desk_device)
        and any at in seen.earliest..=seen.furthest { stages.get(at)?.name == row.stage }
    }
  }

  placements(census).map(placed => Row {
    name: placed.name,
    stage: stages[placed.at].name,
    folder: lasting_identity(placed.identity, desk_device),
  })
}

// `at` is a stage's position in the plan.
data Placement { name: Text, identity: Identity, at: Size }

fn placements(census: Census) -> List<Placement> {
  claim every identity, seen in census.folders { has_every_stage(result, identity, seen) }
  claim every placed in result {
    census.spans(placed.at, placed.identity)
      and census.folders.get(placed.identity)?.name == placed.name
  }

  var all = List<Placement>()
  for identity, seen in census.folders {
    for at in seen.earliest..seen.furthest + 1 {
      all.push(Placement { name: seen.name, identity, at })
    }
  }

  all.sort_by(placed => (system.raw_name_bytes(placed.name), placed.at))
  all
}

spec fn has_every_stage(all: [Placement], identity: Identity, seen: Folder) -> Bool {
  every at in seen.earliest..=seen.furthest { all.has(Placement { name: seen.name, identity, at }) }
}

pub data Case { name: Text, rows: List<Row> }

pub spec fn Case.has_folder(self, folder: Identity) -> Bool {
  any row in @rows { row.folder == folder }
}

// `names` has each row's name once, and no others.
pub spec fn is_roll_call(rows: [Row], names: [Text]) -> Bool {
  names.all_distinct(name => name)
    and (every row in rows { names.has(row.name) })
    and every name in names {
      any row in rows { row.name == name }
    }
}

// Returns a case for each name, in byte order.
pub fn cases(rows: [Row]) -> List<Case> {
  claim every names: List<Text> {
    if is_roll_call(rows, names) { result.size == names.size }
  }

  groups = rows.group_by(row => row.name)
  prove every names: List<Text> {
    if is_roll_call(rows, names) { groups.size == names.size }
  } by {
    pigeonhole(names, name => name, groups.keys())
    pigeonhole(groups.keys(), name => name, names)
  }

  var named = groups.map((name, group) => Case { name, rows: group })
  named.sort_by(case => system.raw_name_bytes(case.name))
  named
}

pub fn encode(rows: [Row]) -> List<u8> {
  var writer = csv.Writer.for_programs(',', line_ending: :lf)
  writer.write_row(header)
  for row in rows {
    writer.write_row([row.name, row.stage, folder_cell(row.folder)])
  }

  system.raw_name_bytes(writer.take_text())
}

// The letters stop a spreadsheet from taking it for a number or a date.
fn folder_cell(folder: Identity?) -> Text {
  some(Identity { device, inode, born: some(born) }) = folder else return ""
  "d{device}-i{inode}-b{born}"
}

pub table Mistake | message: LogLine {
  header          | "the header has to be case,stage,folder"
  not_csv         | "a quote or a line end is out of place"
  cell_count      | "a row has to have three cells"
  empty_cell      | "a row needs a case and a stage"
  bad_folder      | "the folder has to be empty, or as it was saved"
}

pub data Malformed { line: Int, mistake: Mistake }

pub Malformed is Shown {
  fn text(self) -> LogLine { "line {@line} of the roll: {@mistake.message}" }
}

pub fn parse(contents: [u8]) -> List<Row> {
  parse_text(csv_text(contents)) catch csv.ParseError(e) {
    fail Malformed { line: e.line, mistake: :not_csv }
  }
}

// With a byte-order mark, and every cell in quotes.
pub const longest_header = "\u{feff}\"case\",\"stage\",\"folder\""

pub fn begins_with_header(contents: [u8]) -> Bool {
  text = csv_text(contents)
  var reader = csv.reader(text, ',')
  read_header(edit reader) catch _ { false }
}

fn csv_text(contents: [u8]) -> Text {
  text = system.decode_file_name(contents)

  // A spreadsheet on a Mac may end its lines with CR alone. Only the first line can show that,
  // since a name may have either character in it.
  (first_line, some(rest)) = text.cut('\r') else return text
  if first_line.has('\n') or rest.starts_with("\n") { return text }
  csv.repair(text, ',', csv.Leniency { allow_lone_cr: true })
}

fn read_header(edit reader: csv.Reader) -> Bool { reader.next() and reader.row == header }

fn parse_text(text: Str) -> List<Row> {
  var reader = csv.reader(text, ','), rows = List<Row>()
  if not read_header(edit reader) { fail Malformed { line: reader.line, mistake: :header } }

  while reader.next() {
    row = parse_row(reader.row) catch mistake { fail Malformed { line: reader.line, mistake } }
    rows.push(row)
  }

  rows
}

fn parse_row(cells: [Text]) -> Row {
  [name, stage, folder] = cells else fail Mistake.cell_count
  if name.is_empty() or stage.is_empty() { fail Mistake.empty_cell }
  if folder.is_empty() { return Row { name, stage, folder: none } }
  identity = parse_folder(folder) else fail Mistake.bad_folder
  Row { name, stage, folder: identity }
}

fn parse_folder(cell: Str) -> Identity? {
  (device, rest) = (try cell.strip_prefix("d")).cut_text("-i")
  (inode, born) = (try rest).cut_text("-b")
  Identity { device: try device.to_int(), inode: try inode.to_int(), born: try born?.to_int() }
}

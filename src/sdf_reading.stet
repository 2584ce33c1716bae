// Reads a file's records. Whether they're sound molecules is for the caller to check.
part of sdf

// Lines are numbered from 1, through the whole file.
pub data BadFile { line_number: Int, reason: Text }

// Reads from one record up to `max_records`.
pub fn read(file: [u8], max_records: Int) -> List<Record> {
  var reader = Reader { rest: file.strip_prefix("\u{feff}") else file }
  var records: List<Record> = [reader.record()]
  while not reader.rest.trim().is_empty() {
    if records.size >= max_records {
      fail BadFile {
        line_number: reader.line_number + 1,
        reason: "the file may have only {max_records.with_noun("record", "records")}",
      }
    }

    records.push(reader.record())
  }

  records
}

// `line_number` is that of the last line that was read.
type Reader { rest: [u8], line_number: Int = 0 }

fn Reader.next_line(edit self) -> Line? {
  if @rest.is_empty() { return none }

  (bytes, rest) = @rest.cut('\n')
  @rest = rest else []
  @line_number += 1
  Line { number: @line_number, bytes: bytes.trim_end() }
}

fn Reader.required_line(edit self, what: Str) -> Line {
  @next_line()
    else fail BadFile { line_number: @line_number + 1, reason: "the file ends before {what}" }
}

fn Reader.record(edit self) -> Record {
  title = copy @required_line("a title").bytes
  program = @required_line("the counts of atoms and bonds")
  if program.columns(21, 22) == "2D" {
    fail program.fault("the coordinates must be 3D, and not 2D")
  }

  _ = @required_line("the counts of atoms and bonds")

  (atom_count, bond_count) = @required_line("the counts of atoms and bonds").counts()
  var record = Record { title, atoms: [], bonds: [] }
  for _ in 0..atom_count { record.atoms.push(@required_line("the last atom").atom()) }
  for _ in 0..bond_count {
    record.bonds.push(@required_line("the last bond").bond(atom_count))
  }

  @read_properties(edit record.atoms)
  @skip_data_items()
  record
}

fn Reader.read_properties(edit self, edit atoms: List<Atom>) {
  loop {
    line = @required_line("\"M  END\"")
    if line.bytes.starts_with("M  END") { return }
    if line.bytes == "$$$$" { fail line.fault("the record ends before \"M  END\"") }
    if line.bytes.starts_with("M  CHG") { line.set_charges(edit atoms) }

    // Skipping a bond could open a ring, and leave a sound molecule that's the wrong one.
    if [1, 4, 7].all(column => line.number_at(column) is not none) {
      fail line.fault("there are more bonds than the record counts")
    }
  }
}

fn Reader.skip_data_items(edit self) {
  while @next_line() is some(line) and line.bytes != "$$$$" {
    // Skipping a whole record would lose a guess, and one can look just like a data item.
    if line.bytes.starts_with("M  END") {
      fail line.fault("a second record ends here, with no \"$$$$\" before it")
    }
  }
}

type Line { number: Int, bytes: [u8] }

fn Line.fault(self, reason: Str) -> BadFile { BadFile { line_number: @number, reason } }

// Columns are numbered from 1, and those past the end of the line are blank.
fn Line.columns(self, first: Int, last: Int) -> [u8] {
  @bytes[min(first - 1, @bytes.size)..min(last, @bytes.size)].trim()
}

// Every whole number takes three columns.
fn Line.number_at(self, column: Int) -> Int? { @columns(column, column + 2).to_int() }

fn Line.number_between(self, column: Int, low: Int, high: Int, what: Str) -> Int {
  if @number_at(column) is some(number) and low <= number <= high { return number }
  fail @fault("columns {column}-{column + 2} must have {what}, from {low} to {high}")
}

fn Line.counts(self) -> (Int, Int) {
  version = @columns(34, 39)
  if not version.is_empty() and version != "V2000" {
    fail @fault("the version, in columns 35-39, must be V2000")
  }

  (@number_between(1, 0, 999, "a count of atoms"), @number_between(4, 0, 999, "a count of bonds"))
}

fn Line.atom(self) -> Atom {
  position = Point.from_angstroms([@coordinate(1), @coordinate(11), @coordinate(21)])
  element = Element.of(@columns(32, 34).utf8_lossy())
    else fail @fault("columns 32-34 must have an element's symbol, from H to Cm")
  Atom { element, position }
}

fn Line.coordinate(self, column: Int) -> Angstroms {
  if @columns(column, column + 9).to_float() is some(x) and Angstroms.of(x) is some(coordinate) {
    return coordinate
  }

  fail @fault("columns {column}-{column + 9} must have a coordinate, from -10000 to 10000")
}

fn Line.bond(self, atom_count: Int) -> Bond {
  (from, to) = (@atom_at(1, atom_count), @atom_at(4, atom_count))
  number = @number_at(7) else fail @fault("columns 7-9 must have a bond's type, as a number")
  order = BondOrder.all.first_where(known => type_number(known) == number) else BondOrder.other
  Bond { from, to, order }
}

// Reads an atom's number, and returns its position from 0.
fn Line.atom_at(self, column: Int, atom_count: Int) -> Size {
  @number_between(column, 1, atom_count, "an atom's number") - 1
}

fn Line.set_charges(self, edit atoms: List<Atom>) {
  for at in 0..@number_between(7, 0, 999, "a count of charges") {
    atom = @atom_at(11 + 8 * at, atoms.size)
    atoms[atom].charge = @number_between(15 + 8 * at, -15, 15, "a charge")
  }
}

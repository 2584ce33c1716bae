// Writes a record as a file.
part of sdf

// A number doesn't fit its columns.
pub data NotWritable {}

type Coordinate = Decimal(4)

const charges_per_line = 8

pub fn write(record: Record) -> List<u8> {
  counts = number_field(record.atoms.size) + number_field(record.bonds.size)
  var lines: List<Text> = ["3D".pad_start(22), "", "{counts}{"  0".repeat(8)}999 V2000"]
  for atom in record.atoms {
    Point { x, y, z } = atom.position
    position = [x, y, z].map(coordinate_field).join("")
    lines.push("{position} {atom.element.pad_end(3)} 0{"  0".repeat(11)}")
  }

  for bond in record.bonds {
    lines.push([bond.from + 1, bond.to + 1, type_number(bond.order), 0].map(number_field).join(""))
  }

  lines += charge_lines(record.atoms)
  concat([record.title, "\n{lines.join("\n")}\nM  END\n$$$$\n"])
}

fn charge_lines(atoms: [Atom]) -> List<Text> {
  var charges = List<Text>()
  for at, atom in atoms {
    if atom.charge != 0 {
      charges.push(" {number_field(at + 1)} {number_field(atom.charge)}")
    }
  }

  charges.chunks(charges_per_line).map(chunk => "M  CHG{number_field(chunk.size)}{chunk.join("")}")
}

fn number_field(number: Int) -> Text { field("{number}", width: 3) }

fn coordinate_field(units: Int) -> Text {
  angstroms =
    Coordinate.from_ratio(units, units_per_angstrom, :half_up) else panic("a coordinate is small")
  field(angstroms.text(), width: 10)
}

fn field(text: Str, width: Int) -> Text {
  if text.size > width { fail NotWritable {} }
  text.pad_start(width)
}

import random
import ./sample_files { ethanol_file, nitromethane_file }
import ./samples { random_order }

test "a record has a title, atoms, bonds and charges" {
  [record] = read(nitromethane_file, 1) else panic("there's one record")
  expect record.title == "Nitromethane".bytes
  expect record.atoms.map(atom => atom.element).join("") == "CNOOHHH"
  expect record.atoms.map(atom => Int(atom.charge)) == [0, 1, 0, -1, 0, 0, 0]
  expect record.atoms[6].position.to_angstroms() == [1.85, 0.51, -0.89]
  expect record.bonds.size == 6 and record.bonds[1] == Bond { from: 1, to: 2, order: :double }
}

test "numbers may touch" {
  file =
    ethanol_file.replace("    1.5120    0.0000    0.0000 C ", "-1234.5678-9999.999910000.0000 Cl")
  atom = read(file, 1)[0].atoms[0]
  expect atom.element == "Cl" and atom.position.to_angstroms() == [-1234.5678, -9999.9999, 1e4]
}

test "a bond whose type isn't 1 to 4 is `other`" {
  orders = [0, 1, 2, 3, 4, 5, 8, 999].map(number => {
    read(ethanol_file.replace("  1  2  1", "  1  2{"{number}".pad_start(3)}"), 1)[0].bonds[0].order
  })

  expect orders == [:other, :single, :double, :triple, :aromatic, :other, :other, :other]
}

test "line endings, other columns, other properties and data items make no difference" {
  (plain, varied) = each(
    ("\n", "\r\n"),
    ("\n", "  \n"),
    ("Ethanol", "\u{feff}Ethanol"),
    ("$$$$\n", ""),
    ("\n$$$$\n", ""),
    ("$$$$\n", "$$$$\n\n \n"),
    ("   0  0  0  0  0  0  0  0  0  0  0  0", ""),
    ("  0  0  0  0  0  0  0  0999 V2000", ""),
    ("O   0  0", "O   1  5"),
    ("  1  0\n", "  1  6  0  0\n"),
    ("3D\n\n", "3D\nA comment about the 2D and V3000 forms\n"),
    ("M  END", "M  ISO  1   9   2\nA    1\nMe\nM  RAD  1   3   2\nM  END"),
    ("M  END\n", "M  END\n> <note>\nM  CHG  1   1   1\n M  END\n\n> <cost>\n$$$$5\n\nmore\n"),
  )

  expect read(ethanol_file.replace(plain, varied), 1) == read(ethanol_file, 1)
}

test "what's ignored needn't be UTF-8" {
  latin_1: [u8; 1] = [0xc5]
  file = concat([ethanol_file.replace("$$$$\n", "> <unit>\n"), latin_1])
  expect read(file, 1) == read(ethanol_file, 1)
}

test "records keep their order, even if their titles are blank" {
  untitled = ethanol_file.replace("Ethanol", "")
  records = read(untitled + nitromethane_file + untitled, 3)
  expect records.map(record => record.atoms.size) == [9, 7, 9]
}

test "a fault is reported at its line, counted through the whole file" {
  (right, wrong, line_number, reason) = each(
    ("3D", "2D", 2, "2D"),
    ("V2000", "V3000", 4, "V2000"),
    ("  9  8", " -9  8", 4, "count of atoms"),
    ("1.5120", "1.5x20", 5, "coordinate"),
    ("1.5120", "   nan", 5, "coordinate"),
    ("    1.5120", "10000.0001", 5, "coordinate"),
    (" O ", " Xx", 7, "element"),
    ("  9  8", " 10  8", 14, "coordinate"),
    ("  2  3  1", "  0  3  1", 15, "atom's number"),
    ("  2  3  1", "  2 10  1", 15, "atom's number"),
    ("  2  3  1  0", "  2  3", 15, "type"),
    ("  9  8", "  9  7", 21, "more bonds"),
    ("  9  8", "  9  9", 22, "atom's number"),
    ("M  END", "M  CHG  1   1  16\nM  END", 22, "a charge"),
    ("M  END", "M  CHG  1  10   1\nM  END", 22, "atom's number"),
    ("M  END", "M  CHG  2   1   1\nM  END", 22, "atom's number"),
    ("M  END\n", "", 22, "M  END"),
    ("M  END\n$$$$\n", "", 22, "M  END"),
    ("M  END\n", "M  END\n> <note>\nM  ENDS\n\n", 24, "$$$$"),
  )

  earlier = each(0, 2)
  file = ethanol_file.repeat(earlier) + ethanol_file.replace(right, wrong)
  _ = read(file, 5) catch fault {
    expect fault.line_number == 23 * earlier + line_number and fault.reason.contains(reason)
    return
  }

  panic("the file was accepted")
}

test "no record is lost unnoticed" {
  expect read("", 5) fails BadFile { line_number: 1, .. }
  expect read(ethanol_file.repeat(5), 5).size == 5
  expect read(ethanol_file.repeat(6), 5) fails BadFile { line_number: 116, .. }
  expect read(ethanol_file.replace("$$$$\n", "").repeat(2), 5) fails BadFile { line_number: 44, .. }
}

fn random_line(edit rng: random.Rng) -> Str {
  lines = ["", "> <e>", "> b", "1.0", "M  CHG  1   1   1", " M  END", "$$$", "$$$$5", " $$$$"]
  lines[rng.below(lines.size)]
}

test "a file that's accepted has all its records, whatever lies between them" (seed: u32) {
  var rng = random.new(seed), file = "", is_sound = true
  count = rng.between(1, 5)
  for at in 0..count {
    if at > 0 and rng.chance(0.7) { file += "$$$$\n" } else if at > 0 { is_sound = false }

    // Each record's first coordinate says which it is.
    for _ in 0..3 { file += "{random_line(edit rng)}\n" }
    file += ethanol_file.lines()[3..22].join("\n").replace("1.5120", "{at}.0000") + "\n"
    for _ in 0..rng.below(4) { file += "{random_line(edit rng)}\n" }
  }

  records = read(file, 5) catch _ {
    expect not is_sound
    return
  }

  expect records.map(record => record.atoms[0].position.to_angstroms()[0])
    == List.filled_by(count, at => F64(at))
}

test "a file that's cut short anywhere before its `M  END` is refused" {
  for size in 0..ethanol_file.size - "\n$$$$\n".size {
    expect read(ethanol_file[..size], 1) fails BadFile { .. }
  }
}

test "a file is written in the usual layout" {
  expect write(read(ethanol_file, 1)[0]).utf8_lossy()
    == ethanol_file.replace("example 0108271030", " ".repeat(18))
}

fn random_atom(edit rng: random.Rng) -> Atom {
  at = List.filled_by(3, _ => 100 * rng.between(-99_999_999, 100_000_000))
  Atom {
    element: if rng.chance(0.5) { "C" } else { "Cl" },
    position: Point { x: at[0], y: at[1], z: at[2] },
    charge: rng.between(-15, 15),
  }
}

test "a record reads back as it was written" (seed: u32) {
  var rng = random.new(seed)
  (atom_count, bond_count) = (rng.between(1, 999), rng.between(0, 999))
  atoms = List.filled_by(atom_count, _ => random_atom(edit rng))
  bonds = List.filled_by(bond_count, _ => {
    Bond { from: rng.below(atom_count), to: rng.below(atom_count), order: random_order(edit rng) }
  })

  file = write(Record { atoms, bonds })
  expect read(file, 1) == [Record { atoms, bonds }]
  expect file.split('\n').all(line => line.size <= "M  CHG  8".size + 8 * 8)
}

fn lone_atom(x: Angstroms) -> Record {
  Record {
    atoms: [Atom { element: "C", position: Point.from_angstroms([x, 0.0, 0.0]) }],
    bonds: [],
  }
}

test "a record is written just when its numbers fit their columns" {
  for (x, written) in [
    (-9999.999949, "-9999.9999"),
    (1e4, "10000.0000"),
    (-0.00004, "    0.0000"),
  ] {
    expect write(lone_atom(x)).contains("V2000\n{written}    0.0000")
  }

  expect write(lone_atom(-9999.99995)) fails NotWritable {}

  (atom, bond) = (lone_atom(0.0).atoms[0], Bond { from: 0, to: 1 })
  full = Record { atoms: List.filled(999, atom), bonds: List.filled(999, bond) }
  expect write(full).contains("\n999999  0")
  expect write(Record { ..full, atoms: full.atoms + [atom] }) fails NotWritable {}
  expect write(Record { ..full, bonds: full.bonds + [bond] }) fails NotWritable {}
}

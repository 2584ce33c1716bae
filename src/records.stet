// Converts between molecules and the records of an SDF file.
import ./geometry { Point, Shape }
import ./molecule { Atom, Bond, HydrogenCount, Molecule }
import ./sdf { Record }
import ./symmetry

// Whether a record's hydrogens stay atoms, or become counts on their owners.
pub type Hydrogens = listed | counted

// `sources` has the position in the record of each of the molecule's atoms.
pub data Extract { molecule: Molecule, sources: List<Size> }

// Each number is an atom's position in the record.
pub type Uncountable = unowned_hydrogen(Int) | too_many_hydrogens(Int)

// Each atom is labelled by its element and its number in the record.
pub fn extract(record: Record, hydrogens: Hydrogens) -> Extract {
  claim if succeeds {
    result.sources.size == result.molecule.atoms.size
      and symmetry.has_no_repeats(result.sources)
      and every at, source in result.sources {
        record.atoms.get(source)?.element == result.molecule.atoms[at].element
      }
  }

  counts = match hydrogens {
    :listed => List.filled(record.atoms.size, HydrogenCount(0))
    :counted => hydrogen_counts(record)
  }

  atoms = List.filled_by(record.atoms.size, at => {
    sdf.Atom { element, charge, .. } = record.atoms[at]
    Atom { label: "{element}{at + 1}", element, hydrogens: counts[at], charge }
  })

  is_kept = atoms.map(atom => hydrogens is :listed or atom.element != "H")
  sources = List.filled_by(atoms.size, at => Size(at)).filter(at => is_kept[at])
  bonds = record.bonds
    .filter(bond => is_kept[bond.from] and is_kept[bond.to])
    .map(bond => Bond { from: atoms[bond.from].label, to: atoms[bond.to].label, order: bond.order })

  Extract { molecule: Molecule(sources.map(at => atoms[at]), bonds), sources }
}

fn hydrogen_counts(record: Record) -> List<HydrogenCount> {
  var neighbors = List.filled(record.atoms.size, List<Size>())
  for bond in record.bonds {
    neighbors[bond.from].push(bond.to)
    neighbors[bond.to].push(bond.from)
  }

  var counts = List.filled(record.atoms.size, HydrogenCount(0))
  for at, atom in record.atoms {
    if atom.element != "H" { continue }

    [owner] = neighbors[at] else fail Uncountable.unowned_hydrogen(at)
    if record.atoms[owner].element == "H" { fail Uncountable.unowned_hydrogen(at) }
    counts[owner] =
      HydrogenCount.of(counts[owner] + 1) else fail Uncountable.too_many_hydrogens(owner)
  }

  counts
}

// The positions of these atoms of the record.
pub fn shape_of(record: Record, sources: [Size]) -> Shape {
  sources.map(source => record.atoms[source].position)
}

// The molecule's listed atoms and their bonds, in this shape.
pub fn placed(name: Str, molecule: Molecule, shape: Shape) -> Record {
  var atoms = List<sdf.Atom>(), places = Map<Text, Size>()
  for at, atom in molecule.atoms {
    atoms.push(sdf.Atom { element: atom.element, position: shape[at], charge: atom.charge })
    places[atom.label] = at
  }

  bonds = molecule.bonds.map(bond => {
    sdf.Bond { from: places[bond.from], to: places[bond.to], order: bond.order }
  })

  Record { title: on_one_line(name).into_bytes(), atoms, bonds }
}

// The whole molecule, for a team to fill in. Its counted hydrogens come last.
pub fn template(name: Str, molecule: Molecule) -> Record {
  origin = Point { x: 0, y: 0, z: 0 }
  var record = placed(name, molecule, List.filled(molecule.atoms.size, origin))
  for owner, atom in molecule.atoms {
    for _ in 0..atom.hydrogens {
      record.bonds.push(sdf.Bond { from: owner, to: record.atoms.size })
      record.atoms.push(sdf.Atom { element: "H", position: origin })
    }
  }

  record
}

fn on_one_line(name: Str) -> Text {
  var line = ""
  for char in name.replace("\r\n", "\n").chars {
    line.push_char(if char.is_unsafe_to_print() { ' ' } else { char })
  }

  line
}

import ./samples { molecule_of }

fn chain(length: Size) -> Text { List.filled_by(length, at => "C{at}").join("-") }

test "a molecule is one piece, whose bonds each join two of its atoms" {
  expect molecule_of("H1-O1-H2").neighbors() == [[1], [0, 2], [1]]
  expect molecule_of("C1-C2 C3-C4") fails :disconnected
  expect molecule_of("C1-C2-C2") fails :bad_bond(1)
  expect molecule_of("C1-C2-C1") fails :repeated_bond(1)

  atoms = molecule_of("C1-C2").atoms
  expect Molecule(atoms, [Bond { from: "C1", to: "C3" }]) fails :bad_bond(0)
  expect Molecule(atoms + atoms, []) fails :repeated_label(2)
}

test "a molecule has 2 to 256 atoms" {
  expect molecule_of(chain(each(0, 1, 257))) fails :atom_count
  expect molecule_of(chain(256)).atoms.size == 256
}

fn line(label: Label, element: Element, x: Angstroms) -> PlacedAtom {
  PlacedAtom { label, element, position: [x, 0.0, 0.0] }
}

test "a shape has exactly the molecule's atoms, in any order" {
  water = molecule_of("H1-O1-H2")
  (h1, o1, h2) = (line("H1", "H", 1.0), line("O1", "O", 2.0), line("H2", "H", 3.0))
  expect water.placed_at(water.shape_of([h2, h1, o1])) == [h1, o1, h2]

  expect water.shape_of([]) fails :missing(0)
  expect water.shape_of([h1, o1]) fails :missing(2)
  expect water.shape_of([h1, o1, h1]) fails :repeated(0)
  expect water.shape_of([h1, o1, h2, h2]) fails :repeated(2)
  expect water.shape_of([h1, o1, h2, line("H3", "H", 4.0)]) fails :unknown(3)
  expect water.shape_of([h1, line("O1", "S", 2.0), h2]) fails :unknown(1)
}

// Molecules and shapes for tests.
import random
import ./geometry { Angstroms, Point, Shape }
import ./molecule { Atom, Bond, BondOrder, Molecule }
import ./scoring { Answer }
import ./symmetry

// Reads chains of bonded atoms, such as "C1-C2-O1 C2-O2". A label begins with its element.
pub fn molecule_of(chains: Str) -> Molecule {
  var atoms = List<Atom>(), bonds = List<Bond>()
  for chain in chains.words() {
    labels = chain.split('-').list()
    for at, label in labels {
      atoms.push_unique(Atom { label, element: label.trim_chars(ascii_set("0123456789")) })
      if at > 0 { bonds.push(Bond { from: labels[at - 1], to: label }) }
    }
  }

  Molecule(atoms, bonds)
}

// A random tree of carbons and a few nitrogens, with some more bonds that close rings. In half
// of these molecules, some atoms have a count of hydrogens.
pub fn random_molecule(edit rng: random.Rng, size: Int) -> Molecule {
  labels = List.filled_by(size, at => if rng.chance(0.1) { "N{at}" } else { "C{at}" })
  density = rng.choice([0.0, 0.1, 0.5, 0.9]) else panic("there are choices")
  var bonds = List<Text>()
  for b in 1..size {
    parent = rng.below(b)
    for a in 0..b {
      if a == parent or rng.chance(density) { bonds.push("{labels[a]}-{labels[b]}") }
    }
  }

  rng.shuffle(edit bonds)
  bare = molecule_of(bonds.join(" "))
  share = rng.choice([0.0, 0.0, 0.2, 0.8]) else panic("there are choices")
  Molecule(
    bare.atoms.map(atom => Atom {
      ..atom,
      hydrogens: if rng.chance(share) { rng.between(1, 2) } else { 0 },
    }),
    bare.bonds.map(bond => Bond { ..bond, order: random_order(edit rng) }),
  )
}

pub fn random_order(edit rng: random.Rng) -> BondOrder {
  rng.choice(BondOrder.all) else panic("there are choices")
}

// For each two atoms, whether they're bonded. Unlike `neighbors`, the program doesn't use this.
pub fn bond_table(molecule: Molecule) -> List<List<Bool>> {
  labels = molecule.atoms.map(atom => atom.label)
  var bonded = List.filled(labels.size, List.filled(labels.size, false))
  for bond in molecule.bonds {
    a = labels.find(bond.from) else panic("a bond joins two atoms")
    b = labels.find(bond.to) else panic("a bond joins two atoms")
    bonded[a][b] = true
    bonded[b][a] = true
  }

  bonded
}

pub fn all_symmetries(molecule: Molecule) -> List<List<Int>> { all_matches(molecule, molecule) }

// Every renumbering that turns a molecule into another of its size, found the slow and obvious way.
pub fn all_matches(molecule: Molecule, goal: Molecule) -> List<List<Int>> {
  (atoms, bonded, bonded_in_goal) = (molecule.atoms, bond_table(molecule), bond_table(goal))
  var starts: List<List<Int>> = [[]]
  for next, atom in atoms {
    var longer = List<List<Int>>()
    for start in starts {
      for image, other in goal.atoms {
        fits = not start.has(image)
          and other.element == atom.element
          and other.hydrogens == atom.hydrogens
          and every earlier in 0..next {
            bonded[next][earlier] == bonded_in_goal[image][start[earlier]]
          }

        if fits { longer.push(start + [image]) }
      }
    }

    starts = longer
  }

  starts
}

pub fn on_a_line(positions: [Angstroms]) -> Shape {
  positions.map(x => Point.from_angstroms([x, 0.0, 0.0]))
}

pub fn answer_for(molecule: Molecule, measurement: Shape) -> Answer {
  Answer(molecule, symmetry.classes_of(molecule).pairs, measurement)
}

// Molecules for tests.
import ./molecule { Atom, Bond, Molecule }

// Reads chains of bonded atoms, such as "C1-C2-O1 C2-O2". A label begins with its element.
pub fn molecule_of(chains: Str) -> Molecule {
  var atoms = List<Atom>(), bonds = List<Bond>()
  for chain in chains.words() {
    labels = chain.split('-').list()
    for at, label in labels {
      atoms.push_unique(Atom { label, element: label.trim_chars(ascii_set("0123456789")) })
      if at > 0 { bonds.push(Bond { from: labels[at - 1], to: label }) }
    }
  }

  Molecule(atoms, bonds)
}

// Works out which of a record's atoms is which of a target's.
import ./elements { Element }
import ./molecule { Label, Molecule }
import ./records { Hydrogens }
import ./sdf { Record }
import ./symmetry

// Returns none if the target lists some hydrogens and counts others.
pub fn hydrogens_of(target: Molecule) -> Hydrogens? {
  if target.atoms.all(atom => atom.hydrogens == 0) { return :listed }
  if target.atoms.all(atom => atom.element != "H") { :counted } else { none }
}

// For each of the target's atoms, its position in the record, if that's the same molecule.
pub fn find_sources(target: Molecule, record: Record, hydrogens: Hydrogens) -> List<Size>? {
  // No atom is given the position of another element, and no position is used twice.
  claim if result is some(sources) {
    sources.size == target.atoms.size
      and symmetry.has_no_repeats(sources)
      and every at, source in sources {
        record.atoms.get(source)?.element == target.atoms[at].element
      }
  }

  // The target is a sound molecule, so a record that isn't can't match it.
  extract = records.extract(record, hydrogens) catch _ { return none }
  images = try symmetry.find_match(target, extract.molecule)
  images.map(image => extract.sources[image])
}

// The target's label for each of the record's atoms, or none if it was set aside.
pub fn labels(target: Molecule, record: Record, sources: [Size]) -> List<Label?> {
  List.filled_by(
    record.atoms.size,
    source => sources.find(source).map(at => target.atoms[at].label),
  )
}

// In Hill order, which is alphabetical, except that a molecule with carbon begins with C and H.
pub fn formula(record: Record) -> Text {
  var counts = Map<Element, Int>()
  for atom in record.atoms { counts.increment(atom.element) }

  has_carbon = counts.has(Element("C"))
  counts.keys()
    .sorted_by(element => (element != "C", not (element == "H" and has_carbon), element[..]))
    .map(element => if counts[element] == 1 { "{element}" } else { "{element}{counts[element]}" })
    .join("")
}

// SDF V2000, the format in which chemistry programs exchange molecules.
import ./elements { Element }
import ./geometry { Angstroms, Point, units_per_angstrom }
import ./molecule { BondOrder, Charge }

part sdf_reading, sdf_writing

pub data Atom { element: Element, position: Point, charge: Charge = 0 }

// The ends are positions in the record's atoms, from 0.
pub data Bond { from: Size, to: Size, order: BondOrder = :single }

// The title is in bytes, since files have no fixed encoding.
pub data Record { title: List<u8> = [], atoms: List<Atom>, bonds: List<Bond> }

table type_number(order: BondOrder) -> Int {
  :single   => 1
  :double   => 2
  :triple   => 3
  :aromatic => 4
  :other    => 8
}

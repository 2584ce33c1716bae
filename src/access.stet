// Who may look inside sealed rows. A claim in main.stet says that no other code can.
import server/http { Staff }
import server/private_rows
import ./geometry { Shape }
import ./state { Structure }

// Curators supply the measurements, and may read them back at any time.
pub fn measurement_for_curator(_: Staff<Text>, structure: Structure) -> Shape {
  sealed = structure.measurement
  sealed.read(private_rows.read_as(sealed.owner)) else panic("its owner can read it")
}

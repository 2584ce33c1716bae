// The routes that give out a target as an SDF file.
import error
import server/http { Anyone, Request, Response }
import server/verbs { Verbs }
import ./access
import ./records
import ./sdf { Record }
import ./state { database, State, TargetKey }

const content_type = "chemical/x-mdl-sdfile"

pub fn add_routes(edit router: http.Router<Text>) {
  router.read("GET /rounds/:round_id/targets/:target_id/molecule.sdf", send_molecule)
  router.read("GET /rounds/:round_id/targets/:target_id/measurement.sdf", send_measurement)
}

fn send_molecule(_: Anyone, request: Request, round_id: Str, target_id: Str) -> Response {
  file = database.read(request, state => molecule_file(state, (round_id, target_id)))
  http.bytes(200, content_type, file)
}

pub fn molecule_file(state: State, key: TargetKey) -> List<u8> {
  written(records.template(state.target(key).name, state.structure(key).molecule))
}

fn send_measurement(_: Anyone, request: Request, round_id: Str, target_id: Str) -> Response {
  file = database.read(request, state => measurement_file(state, (round_id, target_id)))
  http.bytes(200, content_type, file)
}

pub fn measurement_file(state: State, key: TargetKey) -> List<u8> {
  (target, molecule) = (state.target(key), state.structure(key).molecule)
  measurement = access.revealed_measurement(state, key) else fail error.conflict(
    "the measurement is withheld until the round closes",
    code: "not_closed",
  )
  written(records.placed(target.name, molecule, measurement))
}

fn written(record: Record) -> List<u8> {
  sdf.write(record) catch sdf.NotWritable(_) {
    fail error.new(
      422,
      "a file's columns have no room for over 999 atoms or bonds, or for a coordinate of -10000",
      code: "not_writable",
    )
  }
}

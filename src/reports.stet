// What's in a car or a part now, and how much life each piece has left. Nothing here is stored:
// it's worked out from the records each time, so a late or a corrected one needs no repair.
import json { Json }
import server/db
import server/http { SignedIn }
import server/verbs { Verbs }
import ./access { Person }
import ./assembly { Assembly, Piece, Place, by_life_left, pieces_of }
import ./names { Name }
import ./records

pub fn add_routes(edit router: http.Router<Person>) {
  router.read("GET /cars/:name", show_car)
  router.read("GET /parts/:serial", show_part)
}

pub data PieceView {
  serial: Text,
  kind: Text,
  car: Text?,
  within: List<Text>,
  life_metres: Int,
  inspect_every_metres: Int?,
  inspect_after_strikes: Int?,
  metres: Int,
  metres_left: Int,
  laps: Int,
  curb_strikes: Int,
  metres_since_inspection: Int,
  strikes_since_inspection: Int,
  quarantined: Bool,
}

pub PieceView is Json

pub fn view(piece: Piece) -> PieceView {
  PieceView {
    serial: piece.part.serial,
    kind: piece.part.kind,
    car: piece.place.car,
    within: piece.place.within,
    life_metres: piece.part.life_metres,
    inspect_every_metres: piece.part.inspect_every_metres,
    inspect_after_strikes: piece.part.inspect_after_strikes,
    metres: piece.part.wear.metres,
    metres_left: piece.part.metres_left(),
    laps: piece.part.wear.laps,
    curb_strikes: piece.part.wear.curb_strikes,
    metres_since_inspection: piece.part.wear_since_inspection.metres,
    strikes_since_inspection: piece.part.wear_since_inspection.curb_strikes,
    quarantined: piece.part.is_quarantined,
  }
}

fn view_all(assemblies: [Assembly], place: Place) -> List<PieceView> {
  by_life_left(pieces_of(assemblies, place)).map(view)
}

data CarReport is Json { name: Text, parts: List<PieceView> }

fn show_car(_: SignedIn<Person>, request: http.Request, name: Name) -> CarReport {
  (car, workshop) = db.snapshot(tx => {
    found = records.car_id(edit tx, name)
    ids = records.parts_on(edit tx, found)
    (found, records.workshop_of(edit tx, ids))
  })

  request.compute(() => CarReport {
    name,
    parts: view_all(workshop.assemblies_in(:car(car)), Place { car: name }),
  })
}

data PartReport is Json { part: PieceView, contents: List<PieceView> }

fn show_part(_: SignedIn<Person>, request: http.Request, serial: Name) -> PartReport {
  (id, place, workshop) = db.snapshot(tx => {
    found = records.part_id(edit tx, serial)
    (found, records.place_of(edit tx, found), records.workshop_of(edit tx, [found]))
  })

  request.compute(() => {
    assembly = workshop.assembly(id)
    PartReport {
      part: view(Piece { part: assembly.part, place }),
      contents: view_all(assembly.inside, place.inside(assembly.part)),
    }
  })
}

// Parts as they're put together now, each with the life that it has left.
import ./history { PartId }
import ./logbook { Wear }

pub data Part {
  id: PartId,
  serial: Text,
  kind: Text,
  life_metres: Int,
  inspect_every_metres: Int? = none,
  inspect_after_strikes: Int? = none,
  wear: Wear,
  wear_since_inspection: Wear,
  is_quarantined: Bool = false,
}

// This is negative for a part that has run past its life.
pub fn Part.metres_left(self) -> Int { @life_metres - @wear.metres }

// A part with all that's inside it. One that holds nothing is an assembly too.
pub data Assembly { part: Part, inside: List<Assembly> = [] }

// Whether this is the part, or has it inside at any depth.
pub spec fn Assembly.includes(self, part: Part) -> Bool {
  @part == part or any inner in @inside { inner.includes(part) }
}

// How many times it includes the part.
pub spec fn Assembly.count(self, part: Part) -> Int {
  claim result >= 0
  claim (result > 0) == @includes(part)

  (if @part == part { 1 } else { 0 }) + @inside.sum(inner => inner.count(part))
}

pub data Car { name: Text, fitted: List<Assembly> }

pub spec fn Car.includes(self, part: Part) -> Bool {
  any assembly in @fitted { assembly.includes(part) }
}

// Whether you come to `wanted` by opening the parts with these serials, outermost first.
pub spec fn is_within(assemblies: [Assembly], serials: [Text], wanted: Assembly) -> Bool {
  decreases serials.size

  if serials.is_empty() { return assemblies.has(wanted) }
  any outer in assemblies {
    outer.part.serial == serials[0] and is_within(outer.inside, serials[1..], wanted)
  }
}

pub spec fn times_on(cars: [Car], part: Part) -> Int {
  cars.sum(car => car.fitted.sum(assembly => assembly.count(part)))
}

// Where a part is now. `within` has the serials of the parts around it, outermost first.
pub data Place { car: Text? = none, within: List<Text> = [] }

// Returns the place of what's inside a part that's in this place.
pub fn Place.inside(self, outer: Part) -> Place {
  Place { car: @car, within: @within + [outer.serial] }
}

pub data Piece { part: Part, place: Place }

pub spec fn Piece.is_on(self, car: Car) -> Bool {
  @place.car == some(car.name) and car.includes(@part)
}

pub spec fn lists(pieces: [Piece], part: Part) -> Bool {
  any piece in pieces { piece.part == part }
}

pub spec fn times_listed(pieces: [Piece], part: Part) -> Int {
  pieces.count(piece => piece.part == part)
}

// Returns every part of the assemblies that are in this place, each before what's inside it.
pub fn pieces_of(assemblies: [Assembly], place: Place) -> List<Piece> {
  claim every part: Part {
    lists(result, part) == any assembly in assemblies { assembly.includes(part) }
  }

  var pieces = List<Piece>()
  for assembly in assemblies {
    pieces.push(Piece { part: assembly.part, place })
    pieces.append(pieces_of(assembly.inside, place.inside(assembly.part)))
  }

  pieces
}

// The part that will run out first comes first.
pub fn by_life_left(pieces: [Piece]) -> List<Piece> {
  claim is_permutation(result, pieces)
  claim every i in 0..result.size, j in i..result.size {
    result[i].part.life_metres - result[i].part.wear.metres
      <= result[j].part.life_metres - result[j].part.wear.metres
  }

  pieces.sorted_by(piece => piece.part.metres_left())
}

// What keeps a part out of a race.
import ./assembly { Assembly, Part }
import ./logbook { Wear }

// They're listed in this order.
pub type Reason = life | quarantine | metres | strikes

// A part that reaches its life, or its limit of metres, just as it crosses the line has lasted.
spec fn is_unfit_by(part: Part, reason: Reason, race_metres: Int) -> Bool {
  since = part.wear_since_inspection
  match reason {
    :life => part.wear.metres + race_metres > part.life_metres
    :quarantine => part.is_quarantined
    :metres => part.inspect_every_metres is some(limit) and since.metres + race_metres > limit
    :strikes => part.inspect_after_strikes is some(limit) and since.curb_strikes >= limit
  }
}

pub spec fn is_unfit(part: Part, race_metres: Int) -> Bool {
  any reason: Reason { is_unfit_by(part, reason, race_metres) }
}

fn Reason.applies_to(self, part: Part, race_metres: Int) -> Bool {
  since = part.wear_since_inspection
  match self {
    :life => part.metres_left() < race_metres
    :quarantine => part.is_quarantined
    :metres => part.inspect_every_metres is some(limit) and limit - since.metres < race_metres
    :strikes => part.inspect_after_strikes is some(limit) and limit <= since.curb_strikes
  }
}

pub fn reasons(part: Part, race_metres: Int) -> List<Reason> {
  claim every reason: Reason { result.has(reason) == is_unfit_by(part, reason, race_metres) }
  claim every i in 1..result.size { Int(result[i - 1]) < Int(result[i]) }

  Reason.all.filter(reason => reason.applies_to(part, race_metres))
}

pub fn can_race(part: Part, race_metres: Int) -> Bool {
  claim result == not is_unfit(part, race_metres)

  not Reason.all.any(reason => reason.applies_to(part, race_metres))
}

pub fn can_all_race(assembly: Assembly, race_metres: Int) -> Bool {
  claim result == every part: Part {
    if assembly.includes(part) { not is_unfit(part, race_metres) }
  }

  if not can_race(assembly.part, race_metres) { return false }
  for inner in assembly.inside {
    if not can_all_race(inner, race_metres) { return false }
  }

  true
}

pub fn must_replace(part: Part, race_metres: Int) -> Bool {
  // Nobody is sent to inspect a part that would still be unfit, or to replace one that wouldn't.
  claim if part.inspect_after_strikes is none
      or (part.inspect_after_strikes is some(limit) and limit > 0) {
    result == is_unfit(Part { ..part, wear_since_inspection: Wear {} }, race_metres)
  }

  Reason.life.applies_to(part, race_metres)
    or part.is_quarantined
    or (part.inspect_every_metres is some(limit) and race_metres > limit)
}

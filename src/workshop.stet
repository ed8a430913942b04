// Puts the parts together as the records say they are now. Its claims join the proof of a part's
// distance, which is about records, to that of a plan, which is about assemblies.
import sql { Row }
import ./assembly { Assembly, Part }
import ./history { History, Holder, PartId, outermost_level, one_way_in, present }
import ./ledger { Ledger }
import ./logbook { Logbook, Measure, was_aboard }

// What the register says about a part.
pub data Entry {
  id: PartId,
  serial: Text,
  kind: Text,
  life_metres: Int,
  inspect_every_metres: Int?,
  inspect_after_strikes: Int?,
}

pub Entry is Row

// Some parts, with all that it takes to work out their contents and their wear.
pub type Workshop {
  pub readonly register: Map<PartId, Entry>,
  pub readonly history: History,
  pub readonly logbook: Logbook,
  pub readonly ledger: Ledger,
  contents: Map<Holder, Set<PartId>>,
}
  claim every holder: Holder, id: PartId {
    holds(@contents, holder, id) == @history.is_fitted(id, holder, present)
  }

spec fn holds(contents: Map<Holder, Set<PartId>>, holder: Holder, id: PartId) -> Bool {
  contents.get(holder) is some(ids) and ids.has(id)
}

pub fn Workshop.new(
  entries: [Entry],
  take history: History,
  take logbook: Logbook,
  take ledger: Ledger,
) -> Workshop {
  claim identical(result.history, old history) and identical(result.logbook, old logbook)
  claim identical(result.ledger, old ledger)
  claim every entry in entries { result.register.has(entry.id) }
  claim every id, entry in result.register { entry.id == id and entries.has(entry) }

  var contents = Map<Holder, Set<PartId>>()
  for part, fittings in history.fittings {
    invariant every holder: Holder, id: PartId {
      holds(contents, holder, id) == (not _rest.has(id) and history.is_fitted(id, holder, present))
    }

    spec before = contents
    for done, fitting in fittings {
      invariant every holder: Holder, id: PartId {
        holds(contents, holder, id)
          == (holds(before, holder, id)
            or (id == part and any earlier in fittings[..done] {
              earlier.holder == holder and earlier.span.covers(present)
            }))
      }

      if fitting.is_current() { contents.get_or_insert(fitting.holder, Set()).add(part) }
    }
  }

  Workshop {
    register: Map.of(entries, entry => (entry.id, entry)),
    history,
    logbook,
    ledger,
    contents,
  }
}

spec fn Workshop.total_since_inspection(self, id: PartId, measure: Measure) -> Int {
  @logbook.runs.sum(
    run => if was_aboard(@history, id, run)
        and @ledger.is_since_inspection(@history, id, run.span.until) {
      run.wear.amount(measure)
    } else {
      0
    }
  )
}

// Whether the part is as it's registered, and as its runs and its inspections have left it.
pub spec fn Workshop.describes(self, part: Part) -> Bool {
  @register.get(part.id) is some(entry)
    and part.serial == entry.serial
    and part.kind == entry.kind
    and part.life_metres == entry.life_metres
    and part.inspect_every_metres == entry.inspect_every_metres
    and part.inspect_after_strikes == entry.inspect_after_strikes
    and part.is_quarantined == @ledger.has_open_failure(part.id)
    and every measure: Measure {
      part.wear.amount(measure) == @logbook.total_for(@history, part.id, measure)
        and part.wear_since_inspection.amount(measure) == @total_since_inspection(part.id, measure)
    }
}

// Whether each part of it is as described, and holds directly just what's fitted to it now. So no
// buried part is dropped, made up or given another's wear.
pub spec fn Workshop.depicts(self, assembly: Assembly) -> Bool {
  @describes(assembly.part)
    and @are_contents(assembly.inside, :part(assembly.part.id))
    and (every inner in assembly.inside { @depicts(inner) })
    and every part: Part {
      assembly.includes(part)
        == (@describes(part) and @history.is_part_of(part.id, assembly.part.id, present))
    }
}

pub spec fn Workshop.are_contents(self, assemblies: [Assembly], holder: Holder) -> Bool {
  every id: PartId {
    @history.is_fitted(id, holder, present) == any assembly in assemblies { assembly.part.id == id }
  }
}

// allow(may-not-terminate): no part is ever inside itself, since the database refuses that.
pub fn Workshop.assembly(self, id: PartId) -> Assembly {
  claim result.part.id == id and @depicts(result)
  claim if @history.is_possible(present) {
    every part: Part { result.count(part) <= 1 }
  }

  Assembly { part: @part(id), inside: @assemblies_in(:part(id)) }
}

fn Workshop.part(self, id: PartId) -> Part {
  claim every part: Part { (part == result) == (part.id == id and @describes(part)) }

  entry = @register.get(id) else panic("a workshop has the parts that it was loaded for")
  wear = @logbook.wear_of(@history, id)
  Part {
    id,
    serial: entry.serial,
    kind: entry.kind,
    life_metres: entry.life_metres,
    inspect_every_metres: entry.inspect_every_metres,
    inspect_after_strikes: entry.inspect_after_strikes,
    wear,
    wear_since_inspection: @logbook.wear_since(@history, id, @ledger.last_pass(@history, id)),
    is_quarantined: @ledger.is_quarantined(id),
  }
}

// Returns what's fitted straight to a car or a part now.
pub fn Workshop.assemblies_in(self, holder: Holder) -> List<Assembly> {
  claim @are_contents(result, holder) and every assembly in result { @depicts(assembly) }
  claim every part: Part {
    (any assembly in result { assembly.includes(part) })
      == (@describes(part) and @history.is_inside(part.id, holder, present))
  } by {
    outermost_level(@history, part.id, holder, present)
  }

  claim if @history.is_possible(present) {
    every part: Part { result.sum(assembly => assembly.count(part)) <= 1 }
  }

  ids = @ids_in(holder)
  var assemblies = List<Assembly>()
  for done, id in ids {
    invariant assemblies.size == done
    invariant every at, assembly in assemblies {
      assembly.part.id == ids[at] and @depicts(assembly)
    }

    invariant every assembly in assemblies, part: Part {
      assembly.includes(part)
        == (@describes(part) and @history.is_part_of(part.id, assembly.part.id, present))
    }

    invariant if @history.is_possible(present) {
      every part: Part { assemblies.sum(assembly => assembly.count(part)) <= 1 }
    }

    next = @assembly(id)
    prove every earlier in assemblies, part: Part {
      if @history.is_possible(present) and next.includes(part) { earlier.count(part) == 0 }
    } by {
      one_way_in(@history, part.id, id, earlier.part.id, holder, present)
    }

    assemblies.push(next)
  }

  assemblies
}

fn Workshop.ids_in(self, holder: Holder) -> List<PartId> {
  claim every id: PartId { result.has(id) == @history.is_fitted(id, holder, present) }
  claim every i in 0..result.size, j in 0..i { result[i] != result[j] }

  (@contents.get(holder) else return []).keys()
}

// Returns the parts that are fitted to nothing now.
pub fn Workshop.shelf(self) -> List<Assembly> {
  claim every id: PartId {
    (any assembly in result { assembly.part.id == id })
      == (@register.has(id) and @history.is_loose(id))
  }

  claim every i in 0..result.size, j in 0..i { result[i].part.id != result[j].part.id }
  claim every assembly in result { @depicts(assembly) }

  var shelf = List<Assembly>()
  ids = @register.keys()
  for done, id in ids {
    invariant every each: PartId {
      (any assembly in shelf { assembly.part.id == each })
        == (ids[..done].has(each) and @history.is_loose(each))
    }

    invariant every i in 0..shelf.size, j in 0..i { shelf[i].part.id != shelf[j].part.id }
    invariant every assembly in shelf { @depicts(assembly) }

    if not @history.fittings_of(id).any(fitting => fitting.is_current()) {
      shelf.push(@assembly(id))
    }
  }

  shelf
}

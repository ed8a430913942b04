part of history

// Whether a part with this fitting was inside the holder because of it.
spec fn History.reaches(self, fitting: Stay, holder: Holder, moment: Moment) -> Bool {
  fitting.span.covers(moment)
    and (fitting.holder == holder
      or (fitting.holder is :part(outer) and @is_inside(outer, holder, moment)))
}

proof fn chain_is_inside(
  history: History,
  part: PartId,
  holder: Holder,
  moment: Moment,
  depth: Depth,
) {
  claim if history.leads_to(part, holder, moment, depth.levels) {
    history.is_inside(part, holder, moment)
  }
}

proof fn one_level(history: History, part: PartId, holder: Holder, moment: Moment) {
  claim history.is_inside(part, holder, moment)
    == any fitting in history.fittings_of(part) { history.reaches(fitting, holder, moment) }

  prove every depth: Depth {
    if history.leads_to(part, holder, moment, depth.levels) {
      any fitting in history.fittings_of(part) { history.reaches(fitting, holder, moment) }
    }
  } by {
    prove every outer: PartId {
      if history.leads_to(outer, holder, moment, depth.levels - 1) {
        history.is_inside(outer, holder, moment)
      }
    } by {
      chain_is_inside(history, outer, holder, moment, Depth { levels: depth.levels - 1 })
    }
  }

  prove every fitting in history.fittings_of(part) {
    if history.reaches(fitting, holder, moment) { history.is_inside(part, holder, moment) }
  } by {
    chain_is_inside(history, part, holder, moment, Depth { levels: 1 })
    if fitting.holder is :part(outer) {
      prove every depth: Depth {
        if history.leads_to(outer, holder, moment, depth.levels) {
          history.is_inside(part, holder, moment)
        }
      } by {
        chain_is_inside(history, part, holder, moment, Depth { levels: depth.levels + 1 })
      }
    }
  }
}

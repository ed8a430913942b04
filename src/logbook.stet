// The runs that the cars have made, and the wear that they put on a part.

part proofs/logbook

import ./history { CarId, History, PartId, Span, Stay, all_time, start_of_time }

// What has been done to a car or a part.
pub data Wear { metres: Int = 0, laps: Int = 0, curb_strikes: Int = 0 }

pub type Measure = metres | laps | curb_strikes

pub spec fn Wear.amount(self, measure: Measure) -> Int {
  match measure {
    :metres => @metres
    :laps => @laps
    :curb_strikes => @curb_strikes
  }
}

fn Wear.plus(self, other: Wear) -> Wear {
  Wear {
    metres: @metres + other.metres,
    laps: @laps + other.laps,
    curb_strikes: @curb_strikes + other.curb_strikes,
  }
}

fn Wear.minus(self, other: Wear) -> Wear {
  Wear {
    metres: @metres - other.metres,
    laps: @laps - other.laps,
    curb_strikes: @curb_strikes - other.curb_strikes,
  }
}

pub data Run { car: CarId, span: Span, wear: Wear }

// Stands for the car's runs that ended after `from` and began before `until`. It isn't a Span,
// since `from` may be the later, if a part came off and was inspected in the middle of a run.
data Stint { car: CarId, from: Moment, until: Moment }

// Whether one thing has ended by the start of another, in order of car and then of time.
fn precedes(car: CarId, end: Moment, later_car: CarId, start: Moment) -> Bool {
  car < later_car or (car == later_car and end <= start)
}

pub spec fn total(runs: [Run], measure: Measure) -> Int {
  runs.sum(run => run.wear.amount(measure))
}

// A part may have made many thousands of runs in a few stints. So `totals` keeps the sum of all the
// runs before each position, and a stint takes two searches and a subtraction.
pub type Logbook { pub readonly runs: List<Run> = [], totals: List<Wear> = [Wear {}] }
  claim every i in 0..@runs.size, j in i + 1..@runs.size {
    precedes(@runs[i].car, @runs[i].span.until, @runs[j].car, @runs[j].span.from)
  }
  claim @totals.size == @runs.size + 1
  claim every i in 0..=@runs.size, measure: Measure {
    @totals[i].amount(measure) == total(@runs[..i], measure)
  }

pub fn Logbook.new() -> Logbook {
  claim result.runs.is_empty()

  Logbook {}
}

// The runs have to come in order of car and then of time, and those of one car mustn't overlap.
pub fn Logbook.add(edit self, run: Run) {
  require if @runs.last() is some(last) {
    precedes(last.car, last.span.until, run.car, run.span.from)
  }

  claim @runs == old @runs + [run]

  @totals.push(@totals[@runs.size].plus(run.wear))
  @runs.push(run)
}

// Whether the part was on the run's car, at any depth, at any moment of the run.
pub spec fn was_aboard(history: History, part: PartId, run: Run) -> Bool {
  any moment: Moment {
    run.span.covers(moment) and history.is_inside(part, :car(run.car), moment)
  }
}

pub spec fn Logbook.total_for(self, history: History, part: PartId, measure: Measure) -> Int {
  @runs.sum(run => if was_aboard(history, part, run) { run.wear.amount(measure) } else { 0 })
}

// A run counts once and in full, even if the part came or went in the middle of it.
pub fn Logbook.wear_of(self, history: History, part: PartId) -> Wear {
  claim every measure: Measure { result.amount(measure) == @total_for(history, part, measure) }

  @wear_during(stints_of(history, part, start_of_time))
}

// The same, of just those of its runs that ended after `since`.
pub fn Logbook.wear_since(self, history: History, part: PartId, since: Moment) -> Wear {
  claim every measure: Measure {
    result.amount(measure)
      == @runs.sum(run => if was_aboard(history, part, run) and run.span.until > since {
        run.wear.amount(measure)
      } else {
        0
      })
  }

  @wear_during(stints_of(history, part, since))
}

fn stints_of(history: History, part: PartId, since: Moment) -> List<Stint> {
  claim are_in_order(result)
  claim every run: Run {
    meets_any(run, result) == (was_aboard(history, part, run) and run.span.until > since)
  }

  stints_among(history.stays(part, all_time), since)
}

fn stints_among(stays: [Stay], since: Moment) -> List<Stint> {
  claim are_in_order(result)
  claim every run: Run {
    meets_any(run, result) == (meets_a_stay(run, stays) and run.span.until > since)
  }

  var stints = List<Stint>()
  for stay in stays {
    if stay.holder is :car(car) {
      stints.push(Stint { car, from: max(stay.span.from, since), until: stay.span.until })
    }
  }

  stints.sort_by(stint => (stint.car, stint.from))
  stints
}

fn Logbook.wear_during(self, stints: [Stint]) -> Wear {
  proved require are_in_order(stints)
  claim every measure: Measure { result.amount(measure) == credit(@runs, stints, measure) }

  // Two stints may meet the same run, so each starts after the runs that are already counted.
  var wear = Wear {}, counted = 0
  for done, stint in stints {
    invariant 0 <= counted <= @runs.size
    invariant every measure: Measure {
      wear.amount(measure) == credit(@runs, stints[..done], measure)
    }

    invariant every i in counted..@runs.size { not meets_any(@runs[i], stints[..done]) }
    invariant every i in 0..counted, next in done..stints.size {
      if meets(@runs[i], stints[next]) { meets_any(@runs[i], stints[..done]) }
    }

    first = max(
      counted,
      @runs.partition_point(run => precedes(run.car, run.span.until, stint.car, stint.from)),
    )
    end = @runs.partition_point(run => not precedes(stint.car, stint.until, run.car, run.span.from))
    prove every measure: Measure {
      credit(@runs, stints[..done + 1], measure)
        == credit(@runs, stints[..done], measure)
          + if first < end {
            total(@runs[..end], measure) - total(@runs[..first], measure)
          } else {
            0
          }
    } by {
      one_more_stint(@runs, stints[..done], stints[..done + 1], first, end, measure)
    }

    if first < end {
      wear = wear.plus(@totals[end].minus(@totals[first]))
      counted = end
    }
  }

  wear
}

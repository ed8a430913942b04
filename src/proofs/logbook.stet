part of logbook

spec fn are_in_order(stints: [Stint]) -> Bool {
  every i in 0..stints.size, j in i + 1..stints.size {
    stints[i].car < stints[j].car
      or (stints[i].car == stints[j].car and stints[i].from <= stints[j].from)
  }
}

spec fn meets(run: Run, stint: Stint) -> Bool {
  run.car == stint.car and run.span.from < stint.until and stint.from < run.span.until
}

spec fn meets_any(run: Run, stints: [Stint]) -> Bool {
  any stint in stints { meets(run, stint) }
}

spec fn credit(runs: [Run], stints: [Stint], measure: Measure) -> Int {
  runs.sum(run => if meets_any(run, stints) { run.wear.amount(measure) } else { 0 })
}

// If `more` meets just the runs in first..end that `fewer` doesn't, it's credited with those too.
proof fn one_more_stint(
  runs: [Run],
  fewer: [Stint],
  more: [Stint],
  first: Int,
  end: Int,
  measure: Measure,
) {
  require 0 <= first <= runs.size, 0 <= end <= runs.size
  require every i in 0..runs.size {
    if first <= i < end {
      meets_any(runs[i], more) and not meets_any(runs[i], fewer)
    } else {
      meets_any(runs[i], more) == meets_any(runs[i], fewer)
    }
  }

  claim credit(runs, more, measure)
    == credit(runs, fewer, measure)
      + if first < end { total(runs[..end], measure) - total(runs[..first], measure) } else { 0 }
}

spec fn meets_a_stay(run: Run, stays: [Stay]) -> Bool {
  any stay in stays {
    stay.holder == :car(run.car)
      and run.span.from < stay.span.until
      and stay.span.from < run.span.until
  }
}

// The inspections that have been made, and what they say about a part.
import sql { Row }
import ./history { History, PartId, Span, Stay, all_time, end_of_time, start_of_time }

pub type Finding = fail | pass | pass_with_contents
pub Finding is Row

pub data Inspection { part: PartId, finding: Finding, at: Moment } where at < end_of_time
pub Inspection is Row

pub spec fn Inspection.covers(self, history: History, part: PartId) -> Bool {
  @part == part or (@finding is :pass_with_contents and history.is_inside(part, :part(@part), @at))
}

fn Inspection.key(self) -> (PartId, Int, Moment) { (@part, Int(@finding), @at) }

// An assembly may have been passed after every session. So they're sorted, and finding the latest
// during a stay takes one search.
pub type Ledger { pub readonly inspections: List<Inspection> }
  claim every i in 0..@inspections.size, j in i..@inspections.size {
    @inspections[i].key() <= @inspections[j].key()
  }

pub fn Ledger.new(inspections: [Inspection]) -> Ledger {
  claim is_permutation(result.inspections, inspections)

  Ledger { inspections: inspections.sorted_by(each => each.key()) }
}

// Returns the last time during the span that an inspection named the part and had this finding.
fn Ledger.latest(self, part: PartId, finding: Finding, span: Span) -> Moment? {
  claim every each in @inspections {
    if each.part == part and each.finding == finding and span.covers(each.at) {
      result is some(at) and each.at <= at
    }
  }

  claim if result is some(at) {
    span.covers(at) and any each in @inspections {
      each.part == part and each.finding == finding and each.at == at
    }
  }

  end = @inspections.partition_point(each => each.key() < (part, Int(finding), span.until))
  last = try @inspections.get(end - 1)
  if last.part == part and last.finding == finding and last.at >= span.from {
    last.at
  } else {
    none
  }
}

// Whether the moment is after the latest pass that covers the part, or there's no such pass.
pub spec fn Ledger.is_since_inspection(
  self,
  history: History,
  part: PartId,
  moment: Moment,
) -> Bool {
  every each in @inspections {
    if each.finding is not :fail and each.covers(history, part) { each.at < moment }
  }
}

// Returns the time of the latest pass that covers the part, or `start_of_time` if none does.
pub fn Ledger.last_pass(self, history: History, part: PartId) -> Moment {
  claim every moment: Moment {
    if moment > start_of_time {
      (moment > result) == @is_since_inspection(history, part, moment)
    }
  }

  max(@last_pass_naming(part), @last_pass_during(history.stays(part, all_time)))
}

spec fn Inspection.covers_stay(self, stay: Stay) -> Bool {
  @finding is :pass_with_contents and stay.holder == :part(@part) and stay.span.covers(@at)
}

fn Ledger.last_pass_during(self, stays: [Stay]) -> Moment {
  claim every each in @inspections, stay in stays {
    if each.covers_stay(stay) { each.at <= result }
  }

  claim result == start_of_time
    or any each in @inspections, stay in stays { each.covers_stay(stay) and each.at == result }

  var last = start_of_time
  for stay in stays {
    if stay.holder is :part(outer) and @latest(outer, :pass_with_contents, stay.span) is some(at) {
      last = max(last, at)
    }
  }

  last
}

fn Ledger.last_pass_naming(self, part: PartId) -> Moment {
  max(
    @latest(part, :pass, all_time) else start_of_time,
    @latest(part, :pass_with_contents, all_time) else start_of_time,
  )
}

// Whether the part has a failure, with no strictly later pass that names that very part.
pub spec fn Ledger.has_open_failure(self, part: PartId) -> Bool {
  any failure in @inspections {
    failure.part == part and failure.finding is :fail and not any pass in @inspections {
      pass.part == part and pass.finding is not :fail and pass.at > failure.at
    }
  }
}

pub fn Ledger.is_quarantined(self, part: PartId) -> Bool {
  claim result == @has_open_failure(part)

  @latest(part, :fail, all_time) is some(failed_at) and failed_at >= @last_pass_naming(part)
}

// Returns the time for a failure that gives none. A pass may be dated ahead of the clock.
pub fn Ledger.failure_time(self, part: PartId, now: Moment) -> Moment {
  claim result >= now and every each in @inspections {
    if each.part == part and each.finding is not :fail { each.at <= result }
  }

  claim result == now or any each in @inspections {
    each.part == part and each.finding is not :fail and each.at == result
  }

  max(now, @last_pass_naming(part))
}

// The harm that `failure_time` has to rule out: a cracked part that an existing pass lets race.
pub proof fn failing_quarantines(before: Ledger, after: Ledger, failure: Inspection, now: Moment) {
  require failure.finding is :fail and failure.at == before.failure_time(failure.part, now)
  require is_permutation(after.inspections, before.inspections + [failure])
  claim after.is_quarantined(failure.part)
}

// What the map shows of a county, whose totals an editor may have set aside.
part of county

// The switch is kept outside the returns, so that it can't affect what's accepted, held or chosen.
pub data View { known: Returns, totals_set_aside: Bool = false }

pub fn View.shown(self) -> List<Report> {
  // No ballot is on the map twice, and no accepted precinct or batch is left off it.
  claim every part: Part { result.count(report => report.covers(part)) <= 1 }
  claim every part, slot in @known.parts {
    if slot.accepted is not none { result.any(report => report.covers(part)) }
  }

  // Nothing on it has figures that are barred.
  claim every report in result { not @known.bars(report) }

  // Rule 13 in NOTES.md.
  claim if @totals_set_aside {
    every report in result { report.scope is :part(_) }
  }

  claim every measure: Measure {
    result.sum(report => report.amount(measure)) == @on_map(measure)
  }

  if @totals_set_aside { @known.accepted_parts() } else { @known.shown() }
}

// The most ballots that can still be added to those on the map, if that's known.
pub fn View.uncounted_at_most(self) -> Int? {
  claim if result is some(uncounted) {
    uncounted >= 0
      and @known.limit.accepted is some(limit)
      and uncounted + @on_map(:ballots) == limit.ballots
  }

  claim if @totals_set_aside {
    (result is not none)
      == (@known.limit.accepted is some(limit)
        and max(@on_map(:ballots), @known.total.accepted?.ballots else 0) <= limit.ballots)
  } else {
    result == @known.uncounted_at_most()
  }

  if @totals_set_aside { @known.left_after(@shown()) } else { @known.uncounted_at_most() }
}

// Whether a hold gives a caution.
pub fn View.is_held(self) -> Bool {
  claim result == @has_hold()

  @known.holds().any(hold => not (@totals_set_aside and hold.report.scope is :total(_)))
}

// Whether figures on the map are known to be wrong, by reports that can't take their place yet.
pub fn View.is_outdated(self) -> Bool {
  if @totals_set_aside { @known.are_parts_outdated() } else { @known.is_outdated() }
}

// Whether a precinct, a batch, the limit, or a total that isn't set aside waits for an editor.
pub spec fn View.has_hold(self) -> Bool {
  if not @totals_set_aside { return @known.has_hold() }
  @known.limit.held is not none or any _, slot in @known.parts { slot.held is not none }
}

// The county's ballots on the map, or a choice's votes there.
pub spec fn View.on_map(self, measure: Measure) -> Int {
  opaque

  if @totals_set_aside {
    @known.parts.entry_list().sum(entry => accepted_amount(entry.value, measure))
  } else {
    @known.on_map(measure)
  }
}

fn Returns.accepted_parts(self) -> List<Report> { @parts.filter_map((_, slot) => slot.accepted) }

// A total that's set aside can still show that its parts are wrong.
fn Returns.are_parts_outdated(self) -> Bool {
  if @lacks_stale_correction(none) { return true }
  for each in [@total.accepted, @total.held?.report, @hold_in_use?.report] {
    if each is some(total) and @do_parts_lack_correction(total) { return true }
  }

  latest = @total.accepted else return false
  if @hold_in_use?.report == latest { return false }
  earlier = @parts_of(latest).filter(part => part.as_of <= latest.as_of)
  Counts.of(earlier).exceeds(latest.counts())
}

// The total doesn't say which part was corrected, so it may be any that's older than the
// correction.
fn Returns.do_parts_lack_correction(self, total: Report) -> Bool {
  correction = total.correction else return false
  parts = @parts_of(total)
  parts.any(part => part.as_of < correction.at) and not parts.any(part => part.reflects(correction))
}

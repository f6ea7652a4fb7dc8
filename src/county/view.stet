// What the map shows of a county, whose totals an editor may have set aside.
part of county

// The switch is kept outside the returns, so that it can't affect what's accepted, held or chosen.
pub data View { known: Returns, totals_set_aside: Bool = false }

// Why a county can't be switched to its parts, or back to its totals. Only a catch-up is stopped by
// those after `fall`.
pub table Obstacle | explanation: Str {
  newer_report     | "restoring would put a total in place of a newer report"
  fall             | "its ballots or a choice's votes would fall, which needs --allow-fall"
  held_total       | "its total is held, and waits for an editor"
  outdated         | "the switch would leave outdated figures on the map"
}

pub fn View.shown(self) -> List<Report> {
  // No ballot is on the map twice, and no accepted precinct or batch is left off it.
  claim every part: Part { result.count(report => report.covers(part)) <= 1 }
  claim every part, slot in @known.parts {
    if slot.accepted is not none { result.any(report => report.covers(part)) }
  }

  // Nothing on it has figures that are barred.
  claim every report in result { not @known.bars(report) }

  // Rule 10 in NOTES.md.
  claim if @totals_set_aside {
    every report in result {
      report.scope is :part(_) and any _, slot in @known.parts { identical(slot.accepted, report) }
    }
  } else {
    identical(result, @known.reports_on_map())
  }

  claim every measure: Measure {
    result.sum(report => report.amount(measure)) == @amount_shown(measure)
  }

  if @totals_set_aside { @known.accepted_parts() } else { @known.reports_on_map() }
}

// The most ballots that can still be added to those on the map, if that's known.
pub fn View.uncounted_at_most(self) -> Int? {
  claim if result is some(uncounted) {
    uncounted >= 0
      and @known.limit.accepted is some(limit)
      and uncounted + @amount_shown(:ballots) == limit.ballots
  }

  claim if @totals_set_aside {
    (result is not none)
      == (@known.limit.accepted is some(limit)
        and @amount_shown(:ballots) <= limit.ballots
        and amount_with(@known.total.accepted, @known.parts, :ballots) <= limit.ballots)
  } else {
    result == @known.uncounted_at_most()
  }

  if @totals_set_aside { @known.left_after_parts() } else { @known.uncounted_at_most() }
}

// Whether a hold gives a caution.
pub fn View.is_held(self) -> Bool {
  claim result == @has_hold()

  @known.holds().any(hold => not (@totals_set_aside and hold.report.scope is :total(_)))
}

// Whether figures on the map are known to be wrong, by reports that can't take their place yet.
pub fn View.is_outdated(self) -> Bool {
  claim result == if @totals_set_aside { @known.has_outdated_parts() } else { @known.is_outdated() }

  // A total that's set aside can't hide its correction behind another: either a part has that very
  // one, or all that's shown of the total is as new as it.
  claim if @totals_set_aside
      and @known.total.accepted is some(latest)
      and latest.correction is some(correction) {
    parts = @known.parts_of(latest)
    result
      or (every part in parts { part.as_of >= correction.at })
      or any part in parts { part.correction?.at == correction.at }
  }

  if @totals_set_aside { @known.are_parts_outdated() } else { @known.is_outdated() }
}

// How many more ballots the county would show if it were switched.
pub fn View.ballots_waiting(self) -> Int {
  claim result == max(@switched().amount_shown(:ballots) - @amount_shown(:ballots), 0)

  // The parts outside the total are on the map either way.
  total = @known.total_on_map else return 0
  proof stands_in(total, @known.parts, :ballots)
  inside = @known.parts_of(total).sum(part => Int(part.ballots))
  max(if @totals_set_aside { total.ballots - inside } else { inside - total.ballots }, 0)
}

pub fn View.obstacle_to_switch(self, allow_fall: Bool) -> Obstacle? {
  claim (result is none) == @may_switch(allow_fall)
  claim (result is some(:newer_report)) == @would_hide_newer_report()

  total = try @known.total_on_map
  parts = @known.parts_of(total)
  if @totals_set_aside and parts.any(part => part.as_of > total.as_of) { return :newer_report }

  prove every measure: Measure {
    @switched().amount_shown(measure) - @amount_shown(measure)
      == if @totals_set_aside {
        total.amount(measure) - amount_in(parts, measure)
      } else {
        amount_in(parts, measure) - total.amount(measure)
      }
  } by {
    stands_in(total, @known.parts, measure)
  }

  (sum, inside) = (total.counts(), Counts.of(parts))
  would_fall = if @totals_set_aside { inside.exceeds(sum) } else { sum.exceeds(inside) }
  if would_fall and not allow_fall { :fall } else { none }
}

// An editor hasn't chosen the county, so a catch-up is stopped by more than a switch is.
pub fn View.obstacle_to_catch_up(self, allow_fall: Bool) -> Obstacle? {
  claim (result is none) == @may_catch_up(allow_fall)

  // A fall is only given as the reason if allowing it would help.
  obstacle = @obstacle_to_switch(allow_fall)
  if obstacle is some(:newer_report) { return obstacle }
  if @known.hold_on_map is not none { return :held_total }

  is_outdated = if @totals_set_aside { @known.is_outdated() } else { @known.are_parts_outdated() }
  if is_outdated { :outdated } else { obstacle }
}

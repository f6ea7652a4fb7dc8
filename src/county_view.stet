// What the map shows of a county, whose totals an editor may have set aside.
part of county

// The switch is kept outside the returns, so that it can't affect what's accepted, held or chosen.
pub data View { known: Returns, totals_set_aside: Bool = false }

// Why a county can't be switched to its parts, or back to its totals. Only a catch-up is stopped by
// those after `fall`.
pub table Obstacle | explanation: Str {
  newer_report     | "restoring would put a total in place of a newer report"
  fall             | "its ballots or a choice's votes would fall, which needs --allow-fall"
  held_total       | "its total is held, and waits for an editor"
  outdated         | "the switch would leave outdated figures on the map"
}

pub fn View.shown(self) -> List<Report> {
  // No ballot is on the map twice, and no accepted precinct or batch is left off it.
  claim every part: Part { result.count(report => report.covers(part)) <= 1 }
  claim every part, slot in @known.parts {
    if slot.accepted is not none { result.any(report => report.covers(part)) }
  }

  // Nothing on it has figures that are barred.
  claim every report in result { not @known.bars(report) }

  // Rule 13 in NOTES.md.
  claim if @totals_set_aside {
    every report in result {
      report.scope is :part(_) and any _, slot in @known.parts { identical(slot.accepted, report) }
    }
  } else {
    identical(result, @known.shown())
  }

  claim every measure: Measure {
    result.sum(report => report.amount(measure)) == @on_map(measure)
  }

  if @totals_set_aside { @known.accepted_parts() } else { @known.shown() }
}

// The most ballots that can still be added to those on the map, if that's known.
pub fn View.uncounted_at_most(self) -> Int? {
  claim if result is some(uncounted) {
    uncounted >= 0
      and @known.limit.accepted is some(limit)
      and uncounted + @on_map(:ballots) == limit.ballots
  }

  claim if @totals_set_aside {
    (result is not none)
      == (@known.limit.accepted is some(limit)
        and @on_map(:ballots) <= limit.ballots
        and amount_with(@known.total.accepted, @known.parts, :ballots) <= limit.ballots)
  } else {
    result == @known.uncounted_at_most()
  }

  if @totals_set_aside { @known.left_after_parts() } else { @known.uncounted_at_most() }
}

// Whether a hold gives a caution.
pub fn View.is_held(self) -> Bool {
  claim result == @has_hold()

  @known.holds().any(hold => not (@totals_set_aside and hold.report.scope is :total(_)))
}

// Whether figures on the map are known to be wrong, by reports that can't take their place yet.
pub fn View.is_outdated(self) -> Bool {
  claim result == if @totals_set_aside { @known.has_outdated_parts() } else { @known.is_outdated() }

  // A total that's set aside can't hide its correction behind another: either a part has that very
  // one, or all that's shown of the total is as new as it.
  claim if @totals_set_aside
      and @known.total.accepted is some(latest)
      and latest.correction is some(correction) {
    parts = @known.parts_of(latest)
    result
      or (every part in parts { part.as_of >= correction.at })
      or any part in parts { part.correction?.at == correction.at }
  }

  if @totals_set_aside { @known.are_parts_outdated() } else { @known.is_outdated() }
}

// How many more ballots the county would show if it were switched.
pub fn View.ballots_waiting(self) -> Int {
  claim result == max(@switched().on_map(:ballots) - @on_map(:ballots), 0)

  // The parts outside the total are on the map either way.
  total = @known.total_in_use else return 0
  proof stands_in(total, @known.parts, :ballots)
  inside = @known.parts_of(total).sum(part => Int(part.ballots))
  max(if @totals_set_aside { total.ballots - inside } else { inside - total.ballots }, 0)
}

pub fn View.obstacle_to_switch(self, allow_fall: Bool) -> Obstacle? {
  claim (result is none) == @may_switch(allow_fall)
  claim (result is some(:newer_report)) == @would_hide_newer_report()

  total = try @known.total_in_use
  parts = @known.parts_of(total)
  if @totals_set_aside and parts.any(part => part.as_of > total.as_of) { return :newer_report }

  prove every measure: Measure {
    @switched().on_map(measure) - @on_map(measure)
      == if @totals_set_aside {
        total.amount(measure) - amount_in(parts, measure)
      } else {
        amount_in(parts, measure) - total.amount(measure)
      }
  } by {
    stands_in(total, @known.parts, measure)
  }

  (sum, inside) = (total.counts(), Counts.of(parts))
  would_fall = if @totals_set_aside { inside.exceeds(sum) } else { sum.exceeds(inside) }
  if would_fall and not allow_fall { :fall } else { none }
}

// An editor hasn't chosen the county, so a catch-up is stopped by more than a switch is.
pub fn View.obstacle_to_catch_up(self, allow_fall: Bool) -> Obstacle? {
  claim (result is none) == @may_catch_up(allow_fall)

  // A fall is only given as the reason if allowing it would help.
  obstacle = @obstacle_to_switch(allow_fall)
  if obstacle is some(:newer_report) { return obstacle }
  if @known.hold_in_use is not none { return :held_total }

  is_outdated = if @totals_set_aside { @known.is_outdated() } else { @known.are_parts_outdated() }
  if is_outdated { :outdated } else { obstacle }
}

pub spec fn View.may_catch_up(self, allow_fall: Bool) -> Bool {
  @may_switch(allow_fall) and not @known.holds_total_on_map() and not @switched().is_outdated()
}

pub spec fn View.may_switch(self, allow_fall: Bool) -> Bool {
  opaque

  keeps_counts = every measure: Measure { @switched().on_map(measure) >= @on_map(measure) }
  (allow_fall or keeps_counts) and not @would_hide_newer_report()
}

spec fn View.would_hide_newer_report(self) -> Bool {
  @totals_set_aside and @known.total_in_use is some(total) and any part, slot in @known.parts {
    total.covers(part) and slot.accepted is some(own) and own.as_of > total.as_of
  }
}

pub spec fn View.switched(self) -> View { View { ..self, totals_set_aside: not @totals_set_aside } }

// What a switch would do to the county's ballots.
pub spec fn View.gain(self) -> Int { @switched().on_map(:ballots) - @on_map(:ballots) }

// Whether a precinct, a batch, the limit, or a total that isn't set aside waits for an editor.
pub spec fn View.has_hold(self) -> Bool {
  if not @totals_set_aside { return @known.has_hold() }
  @known.limit.held is not none or any _, slot in @known.parts { slot.held is not none }
}

// The county's ballots on the map, or a choice's votes there.
pub spec fn View.on_map(self, measure: Measure) -> Int {
  opaque

  if @totals_set_aside {
    @known.parts.entry_list().sum(entry => accepted_amount(entry.value, measure))
  } else {
    @known.on_map(measure)
  }
}

// The ways to be outdated while the totals are set aside.
spec fn Returns.has_outdated_parts(self) -> Bool {
  lacks_stale = any subject, stale in @stale_corrections.latest {
    not stale.is_overruled
      and subject is some(part)
      and @parts.get(part)?.accepted is some(own)
      and not carries(own, stale.at)
  }

  lacks_total_correction = @may_hide_correction_of(@total.accepted)
    or @may_hide_correction_of(@total.held?.report)
    or @may_hide_correction_of(@hold_in_use?.report)

  come_to_more = @total.accepted is some(latest)
    and @hold_in_use?.report != latest
    and any measure: Measure {
      amount_in(@parts_of(latest).filter(part => part.as_of <= latest.as_of), measure)
        > latest.amount(measure)
    }

  lacks_stale
    or @has_outdated_limit()
    or @shows_doubted_part(none)
    or lacks_total_correction
    or come_to_more
}

spec fn Returns.has_outdated_limit(self) -> Bool {
  @stale_corrections.of_limit is some(stale)
    and not stale.is_overruled
    and @limit.accepted is some(limit)
    and not carries(limit, stale.at)
}

// Whether a part of a total whose correction stands is on the map beside this total.
spec fn Returns.shows_doubted_part(self, total: Report?) -> Bool {
  any _, first in @total_corrections.standing {
    any part, slot in @parts {
      first.covers(part)
        and slot.accepted is not none
        and not (total is some(sum) and sum.covers(part))
    }
  }
}

spec fn Returns.may_hide_correction_of(self, total: Report?) -> Bool {
  sum = total else return false
  correction = sum.correction else return false
  (any part, slot in @parts {
    sum.covers(part) and slot.accepted is some(own) and own.as_of < correction.at
  })
    and not any part, slot in @parts {
      sum.covers(part) and slot.accepted is some(own) and own.correction?.at == correction.at
    }
}

spec fn carries(report: Report, at: Moment) -> Bool {
  report.correction is some(own) and own.at >= at
}

fn Returns.accepted_parts(self) -> List<Report> { @parts.filter_map((_, slot) => slot.accepted) }

// A total that's set aside can still show, with the parts outside it, that the limit is too low.
fn Returns.left_after_parts(self) -> Int? {
  claim if result is some(left) {
    left >= 0
      and @limit.accepted is some(limit)
      and left + amount_with(none, @parts, :ballots) == limit.ballots
  }

  claim (result is not none)
    == (@limit.accepted is some(limit)
      and amount_with(none, @parts, :ballots) <= limit.ballots
      and amount_with(@total.accepted, @parts, :ballots) <= limit.ballots)

  parts = @accepted_parts()
  prove parts.sum(part => Int(part.ballots)) == amount_with(none, @parts, :ballots)
  if @total.accepted is some(latest) {
    proof stands_in(latest, @parts, :ballots)
  }

  left = try @left_after(parts)
  latest = @total.accepted else return left

  // The parts outside it count either way, so it only has to fit in place of those inside it.
  inside = @parts_of(latest).sum(part => Int(part.ballots))
  if latest.ballots - inside > left { none } else { left }
}

// A total that's set aside can still show that its parts are wrong.
fn Returns.are_parts_outdated(self) -> Bool {
  claim result == @has_outdated_parts()

  if @lacks_stale_correction(none) or @may_undo_total_correction(none) { return true }
  if @total.held is some(hold) and @do_parts_lack_correction(hold.report) { return true }
  if @hold_in_use is some(hold) and @do_parts_lack_correction(hold.report) { return true }

  latest = @total.accepted else return false
  if @do_parts_lack_correction(latest) { return true }
  if @hold_in_use?.report == latest { return false }
  earlier = @parts_of(latest).filter(part => part.as_of <= latest.as_of)
  Counts.of(earlier).exceeds(latest.counts())
}

// The total doesn't say which part was corrected, so it may be any that's older than the
// correction. A part's later correction may be to something else, so only the same time will do.
fn Returns.do_parts_lack_correction(self, total: Report) -> Bool {
  claim result == @may_hide_correction_of(total)

  correction = total.correction else return false
  parts = @parts_of(total)
  parts.any(part => part.as_of < correction.at)
    and not parts.any(part => part.correction?.at == correction.at)
}

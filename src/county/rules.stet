// All the terms in which a county's claims are stated. None of this is built into the program. Some
// restate a function of the code, and are kept apart from it so that one slip can't change both.
part of county

// --- What a poll or a decision keeps ---

pub spec fn Returns.follows_poll(self, earlier: Returns, reports: [Report]) -> Bool {
  opaque

  // Each of these reports is taken in, and no other is accepted.
  is_taken_in =
    (every report in reports { @has_heard(report) }) and @accepts_only(reports, since: earlier)

  // No poll does what only an editor may.
  waits_for_editor = @keeps_hold_of(earlier) and @keeps_bars_of(earlier)

  @follows(earlier) and is_taken_in and waits_for_editor
}

pub spec fn Returns.follows_decision(self, earlier: Returns, id: Int, decision: Decision) -> Bool {
  hold = earlier.find_hold(id) else return false
  decided = hold.report
  is_on_map = earlier.hold_on_map?.id == id

  // What's rejected is barred. Only a total can be taken back if a copy of it has been accepted.
  is_barred = @bars(decided) or (decided.scope is not :total(_) and earlier.has_accepted(decided))

  // Only their own approval lets barred figures back.
  keeps_other_bars = every figures: Report {
    if earlier.bars(figures) {
      @bars(figures) or (decision is :approve and decided.has_figures_of(figures))
    }
  }

  // The total on the map stays held, unless this decides on it or approves a copy of it.
  is_copy = earlier.hold_on_map is some(own) and decided.has_figures_of(own.report)
  keeps_hold = @keeps_hold_of(earlier) or is_on_map or (decision is :approve and is_copy)

  (decision is :approve or is_barred) and keeps_other_bars and keeps_hold
}

// No accepted report is ever replaced by an older one, and only a total can be taken back.
pub spec fn Returns.follows(self, earlier: Returns) -> Bool {
  @total.follows(earlier.total)
    and is_no_older(@limit.accepted, earlier.limit.accepted)
    and every part, slot in earlier.parts {
      @parts.get(part) is some(now) and is_no_older(now.accepted, slot.accepted)
    }
}

spec fn is_no_older(report: Report?, than: Report?) -> Bool {
  before = than else return true
  report is some(after) and after.as_of >= before.as_of
}

pub spec fn Returns.has_heard(self, report: Report) -> Bool {
  @slot_for(report.scope) is some(slot) and slot.has_heard(report)
}

// Whether each accepted report is one of these, or was accepted already.
pub spec fn Returns.accepts_only(self, reports: [Report], since: Returns) -> Bool {
  every scope: Scope {
    if @accepted_for(scope) is some(report) {
      since.accepted_for(scope) == report or reports.has(report)
    }
  }
}

pub spec fn Returns.keeps_bars_of(self, earlier: Returns) -> Bool {
  every figures: Report {
    if earlier.bars(figures) { @bars(figures) }
  }
}

// Whether an editor has rejected these figures, and they're neither accepted nor on the map.
pub spec fn Returns.bars(self, figures: Report) -> Bool {
  @slot_for(figures.scope) is some(slot) and slot.bars(figures) and not @has_accepted(figures)
}

pub spec fn Returns.has_accepted(self, figures: Report) -> Bool {
  (@slot_for(figures.scope)?.accepted is some(report) and report.has_figures_of(figures))
    or (@total_on_map is some(total) and total.has_figures_of(figures))
}

spec fn Returns.slot_for(self, scope: Scope) -> Slot? {
  match scope {
    :part(part) => @parts.get(part)
    :total(_) => @total
    :limit => @limit
  }
}

// Nothing differs but the rejections that count and the remembered corrections, so the map is the
// same.
spec fn Returns.differs_only_in_memory(self, other: Returns) -> Bool {
  identical(self, Returns {
    ..other,
    rejections: @rejections,
    stale_corrections: @stale_corrections,
    total_corrections: @total_corrections,
  })
    and every measure: Measure {
      @floor(measure) == other.floor(measure)
        and @amount_on_map(measure) == other.amount_on_map(measure)
    }
}

// --- Holds ---

// Whether a precinct, a batch, a total or the limit waits for an editor.
pub spec fn Returns.has_hold(self) -> Bool {
  @hold_on_map is not none
    or @total.held is not none
    or @limit.held is not none
    or any _, slot in @parts { slot.held is not none }
}

pub spec fn Returns.holds_total_on_map(self) -> Bool { @hold_on_map is not none }

// If a total was held on the map, and its figures are there now, they're held under the same id.
pub spec fn Returns.keeps_hold_of(self, earlier: Returns) -> Bool {
  before = earlier.hold_on_map else return true
  total = @total_on_map else return true
  not total.has_figures_of(before.report)
    or (@hold_on_map is some(now) and now.id == before.id and now.report.has_figures_of(total))
}

// The total on the map is held if there are grounds against it, and no other total has that hold.
pub spec fn Returns.holds_total_with_grounds(self) -> Bool {
  if @hold_on_map is some(hold) { return @total_on_map == hold.report }
  not (@total_on_map is some(total) and @has_grounds_against(total))
}

// One of its parts has a held report or suspect figures, or their accepted reports come to more.
spec fn Returns.has_grounds_against(self, total: Report) -> Bool {
  opaque

  has_held_part = any part, slot in @parts {
    total.covers(part)
      and slot.held is some(hold)
      and (review.bears_on(total, hold.since, @settled_as_of)
        or review.bears_on(total, hold.report.as_of, @settled_as_of))
  }

  has_suspect = any date in @suspect_dates_in(total, total.as_of, with_corrected: false) {
    review.bears_on(total, date, @settled_as_of)
  }

  has_held_part or has_suspect or review.come_to_more(@parts_of(total), total, @settled_as_of)
}

// Whether a total that's no later than this is held on the map, or has a rejection that counts.
spec fn Returns.has_doubted_total_by(self, date: Moment) -> Bool {
  opaque

  (@hold_on_map is some(hold)
      and @total_on_map is some(on_map)
      and hold.report.has_figures_of(on_map)
      and on_map.as_of <= date)
    or any earlier: Moment { @counts_rejection(earlier) and earlier <= date }
}

pub spec fn Returns.counts_rejection(self, date: Moment) -> Bool { @rejections.has(date) }

spec fn Returns.has_figures_on_map(self, total: Report) -> Bool {
  @total_on_map is some(on_map) and on_map.has_figures_of(total)
}

// --- A total's correction ---

spec fn carries(report: Report, at: Moment) -> Bool {
  report.correction is some(own) and own.at >= at
}

// Whether the total's correction, if it has one, stands or has ended.
spec fn Returns.remembers(self, total: Report) -> Bool {
  at = total.correction?.at else return true
  @total_corrections.standing.has(at) or @total_corrections.ended.has(at)
}

// Each total's correction that stood still does, unless the accepted reports show that it was made.
spec fn Returns.keeps_corrections_of(self, earlier: Returns) -> Bool {
  every at, first in earlier.total_corrections.standing { @keeps_correction(first, at) }
}

// An editor can also overrule one, or reject the total that brought it.
spec fn Returns.keeps_corrections_after(
  self,
  earlier: Returns,
  decided: Report,
  decision: Decision,
) -> Bool {
  every at, first in earlier.total_corrections.standing {
    @keeps_correction(first, at)
      or (decided.scope is :total(_) and match decision {
        :approve => at <= decided.as_of and not carries(decided, at)
        :reject => first.has_figures_of(decided)
      })
  }
}

spec fn Returns.keeps_correction(self, first: Report, at: Moment) -> Bool {
  is_in_latest = @total.accepted is some(latest)
    and carries(latest, at)
    and @is_borne_out(latest)
    and every part: Part {
      if first.covers(part) { latest.covers(part) }
    }

  identical(@total_corrections.standing.get(at), first) or @is_in_parts(first, at) or is_in_latest
}

// One of the total's parts has its correction, or all are as new and one has a later one, or they
// add up to it.
spec fn Returns.is_in_parts(self, first: Report, at: Moment) -> Bool {
  are_as_new = every part: Part {
    if first.covers(part) { @parts.get(part)?.accepted is some(own) and own.as_of >= at }
  }

  @is_borne_out(first) or any part, slot in @parts {
    first.covers(part)
      and slot.accepted?.correction is some(own)
      and (own.at == at or (own.at > at and are_as_new))
  }
}

spec fn Returns.differs_only_in_total_corrections(self, other: Returns) -> Bool {
  identical(self, Returns { ..other, total_corrections: @total_corrections })
}

// --- Outdated figures ---

// The ways to be outdated while the totals are set aside.
spec fn Returns.has_outdated_parts(self) -> Bool {
  lacks_stale = any subject, stale in @stale_corrections.latest {
    not stale.is_overruled
      and subject is :part(part)
      and @parts.get(part)?.accepted is some(own)
      and not carries(own, stale.at)
  }

  lacks_total_correction = @may_hide_correction_of(@total.accepted)
    or @may_hide_correction_of(@total.held?.report)
    or @may_hide_correction_of(@hold_on_map?.report)

  come_to_more = @total.accepted is some(latest)
    and @hold_on_map?.report != latest
    and any measure: Measure {
      amount_in(@parts_of(latest).filter(part => part.as_of <= latest.as_of), measure)
        > latest.amount(measure)
    }

  lacks_stale
    or @has_outdated_limit()
    or @has_part_of_corrected_total(none)
    or lacks_total_correction
    or come_to_more
}

spec fn Returns.has_outdated_limit(self) -> Bool {
  @stale_corrections.latest.get(:limit) is some(stale)
    and not stale.is_overruled
    and @limit.accepted is some(limit)
    and not carries(limit, stale.at)
}

// Whether a part of a total whose correction stands is on the map beside this total.
spec fn Returns.has_part_of_corrected_total(self, total: Report?) -> Bool {
  any _, first in @total_corrections.standing {
    any part, slot in @parts {
      first.covers(part)
        and slot.accepted is not none
        and not (total is some(sum) and sum.covers(part))
    }
  }
}

spec fn Returns.may_hide_correction_of(self, total: Report?) -> Bool {
  sum = total else return false
  correction = sum.correction else return false
  (any part, slot in @parts {
    sum.covers(part) and slot.accepted is some(own) and own.as_of < correction.at
  })
    and not any part, slot in @parts {
      sum.covers(part) and slot.accepted is some(own) and own.correction?.at == correction.at
    }
}

// --- Sums ---

// The county's ballots on the map, or a choice's votes there.
pub spec fn Returns.amount_on_map(self, measure: Measure) -> Int {
  opaque

  amount_with(@total_on_map, @parts, measure)
}

// What this total and the accepted parts outside it come to.
spec fn amount_with(total: Report?, parts: Map<Part, Slot>, measure: Measure) -> Int {
  opaque

  (if total is some(sum) { sum.amount(measure) } else { 0 })
    + parts.entry_list().sum(entry => amount_beside(total, entry.key, entry.value, measure))
}

spec fn amount_beside(total: Report?, part: Part, slot: Slot, measure: Measure) -> Int {
  if total is some(sum) and sum.covers(part) { 0 } else { accepted_amount(slot, measure) }
}

// What the accepted parts that this total includes come to.
spec fn amount_inside(total: Report, parts: Map<Part, Slot>, measure: Measure) -> Int {
  opaque

  parts.entry_list()
    .sum(entry => if total.covers(entry.key) { accepted_amount(entry.value, measure) } else { 0 })
}

spec fn accepted_amount(slot: Slot, measure: Measure) -> Int {
  if slot.accepted is some(report) { report.amount(measure) } else { 0 }
}

// What would leave the map if this total were used.
spec fn Returns.amount_displaced(self, total: Report, measure: Measure) -> Int {
  opaque

  (if @total_on_map is some(sum) { sum.amount(measure) } else { 0 })
    + @parts.entry_list().sum(entry => if total.covers(entry.key) {
      amount_beside(@total_on_map, entry.key, entry.value, measure)
    } else {
      0
    })
}

// What accepting a precinct's or a batch's report would add to the map.
spec fn Returns.step_on_map(self, report: Report, measure: Measure) -> Int {
  :part(part) = report.scope else return 0
  if @is_in_total(part) { return 0 }
  report.amount(measure)
    - if @parts.get(part) is some(slot) { accepted_amount(slot, measure) } else { 0 }
}

spec fn has_same_reports(before: Returns, after: Returns) -> Bool {
  identical(after.parts, before.parts) and identical(after.total.accepted, before.total.accepted)
}

// Beside any total, the sums differ by just this part's own change.
spec fn differs_by_part(before: Map<Part, Slot>, after: Map<Part, Slot>, part: Part) -> Bool {
  every total: Report?, measure: Measure {
    amount_with(total, after, measure) - amount_with(total, before, measure)
      == (if after.get(part) is some(slot) { amount_beside(total, part, slot, measure) } else { 0 })
        - if before.get(part) is some(slot) { amount_beside(total, part, slot, measure) } else { 0 }
  }
}

// --- How a total compares with its parts ---

spec fn Returns.is_borne_out(self, total: Report) -> Bool {
  every measure: Measure {
    total.amount(measure) == amount_inside(total, @parts, measure)
  }
}

// Whether the total's parts are all as new as it, and come to no less unless one has been revised.
spec fn Returns.is_overtaken(self, total: Report) -> Bool {
  @has_caught_up_with(total)
    and (@is_revised(total, total.as_of) or every measure: Measure {
      total.amount(measure) <= amount_inside(total, @parts, measure)
    })
}

spec fn Returns.has_caught_up_with(self, total: Report) -> Bool {
  every part: Part {
    if total.covers(part) {
      @parts.get(part)?.accepted is some(own) and own.as_of >= total.as_of
    }
  }
}

// Whether one of the total's parts has a correction or an approved report that's later than
// `after`.
spec fn Returns.is_revised(self, total: Report, after: Moment) -> Bool {
  any part, slot in @parts {
    total.covers(part)
      and ((slot.approved_as_of is some(approved) and approved > after)
        or (slot.accepted?.correction is some(correction) and correction.at > after))
  }
}

// Whether this total would displace a newer report.
spec fn Returns.has_to_wait(self, total: Report) -> Bool {
  (@total_on_map is some(sum) and sum.as_of > total.as_of) or any part, slot in @parts {
    total.covers(part)
      and not @is_in_total(part)
      and slot.accepted is some(own)
      and own.as_of > total.as_of
  }
}

// Whether this total corrects a report that it would displace.
spec fn Returns.is_corrected_by(self, total: Report) -> Bool {
  (@total_on_map is some(sum) and total.corrects(sum)) or any part, slot in @parts {
    total.covers(part)
      and not @is_in_total(part)
      and slot.accepted is some(own)
      and total.corrects(own)
  }
}

// --- When a count may jump or fall ---

// Whether this total may be accepted without an editor.
spec fn Returns.is_fair_total(self, total: Report, max_jump: u32) -> Bool {
  is_borne_out = @is_borne_out(total)
  every measure: Measure {
    (is_borne_out or @is_no_jump(total, measure, max_jump))
      and (@may_lower(total)
        or @has_to_wait(total)
        or total.amount(measure) >= @amount_displaced(total, measure))
  }
}

// It's measured from the map, or from the last total if that hasn't been overruled.
spec fn Returns.is_no_jump(self, total: Report, measure: Measure, max_jump: u32) -> Bool {
  total.amount(measure) <= @amount_displaced(total, measure) + max_jump
    or (@total.accepted is some(last)
      and not @is_revised(total, last.as_of)
      and total.amount(measure) <= last.amount(measure) + max_jump)
}

// Whether a report has a new correction, or is a total of parts that have been revised.
spec fn Returns.may_lower(self, report: Report) -> Bool {
  opaque

  match report.scope {
    :part(part) => @parts.get(part)?.accepted is some(before) and report.corrects(before)
    :total(_) => @is_corrected_by(report)
      or (@is_borne_out(report)
        and @total.accepted is some(last)
        and @is_revised(report, last.as_of))
    :limit => false
  }
}

// The least that the map can show once its total has been chosen again. Partway through a poll,
// a late precinct can be counted that the latest total is about to displace.
spec fn Returns.floor(self, measure: Measure) -> Int {
  opaque

  latest = @total.accepted else return @amount_on_map(measure)
  if @has_to_wait(latest) or (@total_on_map is none and @is_overtaken(latest)) {
    return @amount_on_map(measure)
  }

  min(@amount_on_map(measure), amount_with(latest, @parts, measure))
}

spec fn Returns.keeps_floor_of(self, earlier: Returns) -> Bool {
  every measure: Measure { @floor(measure) >= earlier.floor(measure) }
}

// Whether no lower total is about to go on the map. Every poll and decision leaves it so.
pub spec fn Returns.is_at_rest(self) -> Bool {
  every measure: Measure { @floor(measure) == @amount_on_map(measure) }
}

// Whether the total that's due on the map has a part that was corrected or approved after it.
spec fn Returns.hides_revision(self) -> Bool {
  opaque

  @due_total() is some(total) and @is_revised(total, total.as_of)
}

spec fn Returns.due_total(self) -> Report? {
  if @total.accepted is some(latest) and not @has_to_wait(latest) { latest } else { @total_on_map }
}

// --- Views and switches ---

// The county's ballots on the map, or a choice's votes there.
pub spec fn View.amount_shown(self, measure: Measure) -> Int {
  opaque

  if @totals_set_aside {
    @known.parts.entry_list().sum(entry => accepted_amount(entry.value, measure))
  } else {
    @known.amount_on_map(measure)
  }
}

// Whether a precinct, a batch, the limit, or a total that isn't set aside waits for an editor.
pub spec fn View.has_hold(self) -> Bool {
  if not @totals_set_aside { return @known.has_hold() }
  @known.limit.held is not none or any _, slot in @known.parts { slot.held is not none }
}

pub spec fn View.switched(self) -> View { View { ..self, totals_set_aside: not @totals_set_aside } }

// What a switch would do to the county's ballots.
pub spec fn View.gain(self) -> Int { @switched().amount_shown(:ballots) - @amount_shown(:ballots) }

pub spec fn View.may_switch(self, allow_fall: Bool) -> Bool {
  opaque

  keeps_counts = every measure: Measure {
    @switched().amount_shown(measure) >= @amount_shown(measure)
  }

  (allow_fall or keeps_counts) and not @would_hide_newer_report()
}

spec fn View.would_hide_newer_report(self) -> Bool {
  @totals_set_aside and @known.total_on_map is some(total) and any part, slot in @known.parts {
    total.covers(part) and slot.accepted is some(own) and own.as_of > total.as_of
  }
}

pub spec fn View.may_catch_up(self, allow_fall: Bool) -> Bool {
  @may_switch(allow_fall) and not @known.holds_total_on_map() and not @switched().is_outdated()
}

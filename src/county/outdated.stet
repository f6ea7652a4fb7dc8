// All the grounds for the caution `outdated_figures`. `is_outdated` lists those for the map, and
// `are_parts_outdated` those for a county whose totals are set aside.
part of county

// Whether figures on the map are known to be wrong, by reports that can't take their place yet.
pub fn Returns.is_outdated(self) -> Bool {
  // A total can't hide a correction that's later than it.
  claim every part, slot in @parts {
    if @total_on_map is some(total)
        and total.covers(part)
        and slot.accepted?.correction is some(own) {
      result or own.at <= total.as_of
    }
  }

  // Nor one that it doesn't carry, unless an editor has approved a total since.
  claim every part, slot in @parts {
    if @total_on_map is some(total)
        and total.covers(part)
        and slot.accepted?.correction is some(own) {
      result or carries(total, own.at) or (@settled_as_of is some(settled) and own.at <= settled)
    }
  }

  // Nor can it hide a total that corrects it, or that an editor has approved in its place.
  claim if @total_on_map is some(total) and @total.accepted is some(latest) and latest != total {
    result or not (latest.corrects(total) or @total.approved_as_of == latest.as_of)
  }

  // No report on the map can hide a stale correction that no editor has overruled.
  claim every subject, stale in @stale_corrections.latest {
    result or stale.is_overruled or every report in @reports_on_map() {
      not stale_corrections.lacks(report, subject, stale.at)
    }
  }

  // Nor can the limit, nor a part of a total whose correction stands.
  claim result or not (@has_outdated_limit() or @has_part_of_corrected_total(@total_on_map))

  @lacks_stale_correction(@total_on_map)
    or @may_undo_total_correction(@total_on_map)
    or (@total_on_map is some(total) and @is_outdated_by_parts(total))
    or (@waiting_total() is some(waiting) and @is_outdated_by_waiting_total(waiting))
}

// A total that's set aside can still show that its parts are wrong.
fn Returns.are_parts_outdated(self) -> Bool {
  claim result == @has_outdated_parts()

  @lacks_stale_correction(none)
    or @may_undo_total_correction(none)
    or @may_parts_lack_correction(@total.accepted)
    or @may_parts_lack_correction(@total.held?.report)
    or @may_parts_lack_correction(@hold_on_map?.report)
    or @do_parts_exceed_latest_total()
}

// --- Remembered corrections, which count whether or not the totals are set aside ---

// Whether the limit, this total or a part outside it lacks a stale correction that no editor has
// overruled.
fn Returns.lacks_stale_correction(self, total: Report?) -> Bool {
  @stale_corrections.latest.any((subject, stale) => {
    checked = match subject {
      :part(part) if not (total is some(sum) and sum.covers(part)) => @accepted_for(:part(part))
      :part(_) | :total => total
      :limit => @limit.accepted
    }

    not stale.is_overruled and checked is some(report) and not report.carries(stale.at)
  })
}

// Whether a part that may lack a total's correction is on the map beside this total.
fn Returns.may_undo_total_correction(self, total: Report?) -> Bool {
  @total_corrections.standing.any((_, first) => @parts.any((part, slot) => {
    slot.accepted is not none
      and first.covers(part)
      and not (total is some(sum) and sum.covers(part))
  }))
}

// --- The total on the map, against its own parts ---

fn Returns.is_outdated_by_parts(self, total: Report) -> Bool {
  @has_revised_part(total, after: total.as_of)
    or @is_above_newer_parts(total)
    or @lacks_unsettled_correction(total)
}

// Parts that have caught up would be on the map in its place, unless they came to less than it.
fn Returns.is_above_newer_parts(self, total: Report) -> Bool { @have_parts_caught_up(total) }

// Whether the total doesn't carry a part's correction, and no total has been approved since that.
fn Returns.lacks_unsettled_correction(self, total: Report) -> Bool {
  @parts.any((part, slot) => {
    correction = slot.accepted?.correction else return false
    total.covers(part) and not total.carries(correction.at) and not @is_settled(correction.at)
  })
}

// --- The map, against a total that can't go on it yet ---

// The latest total, unless it's on the map, or its parts are there and add up to it.
fn Returns.waiting_total(self) -> read Report? {
  latest = try @total.accepted
  is_on_map = if @total_on_map is some(total) {
    total == latest
  } else {
    latest.is_sum_of(@parts_of(latest))
  }

  if is_on_map { none } else { latest }
}

fn Returns.is_outdated_by_waiting_total(self, waiting: Report) -> Bool {
  if @overrules_total_on_map(waiting) { return true }

  displaced = @displaced_by(waiting)
  @predate_approved_total(displaced)
    or may_lack_correction_of(waiting, displaced)
    or give_away_earlier_correction(waiting, displaced)
}

// If the two have the same time, it's an editor who has chosen the waiting one.
fn Returns.overrules_total_on_map(self, waiting: Report) -> Bool {
  total = @total_on_map else return false
  waiting.is_corrected_after(total.as_of) or waiting.as_of == total.as_of
}

fn Returns.predate_approved_total(self, reports: [Report]) -> Bool {
  @total.approved_as_of is some(approved) and reports.any(report => report.as_of < approved)
}

// A total only names its latest correction, but lower counts give away an earlier one.
fn give_away_earlier_correction(total: Report, displaced: [Report]) -> Bool {
  total.correction is not none and exceed_by_its_time(total, displaced)
}

// --- The parts, against a total that's set aside ---

fn Returns.may_parts_lack_correction(self, total: Report?) -> Bool {
  claim result == @may_hide_correction_of(total)

  sum = total else return false
  sum.correction is not none and may_lack_correction_of(sum, @parts_of(sum))
}

// If the latest total is held, it's that one which is in question, and not its parts.
fn Returns.do_parts_exceed_latest_total(self) -> Bool {
  latest = @total.accepted else return false
  @hold_on_map?.report != latest and exceed_by_its_time(latest, @parts_of(latest))
}

// --- A total, against the reports that are used in its place ---

// The total doesn't say which part was corrected, so it may be any that's older than the
// correction. A part's later correction may be to something else, so only the same time will do.
fn may_lack_correction_of(total: Report, reports: [Report]) -> Bool {
  correction = total.correction else return false
  reports.any(report => report.as_of < correction.at)
    and not reports.any(report => report.correction?.at == correction.at)
}

// Whether those that are dated no later than the total come to more than it.
fn exceed_by_its_time(total: Report, reports: [Report]) -> Bool {
  Counts.of(reports.filter(report => report.as_of <= total.as_of)).exceeds(total.counts())
}

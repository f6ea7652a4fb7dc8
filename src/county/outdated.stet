// All the grounds for the caution `outdated_figures`.
part of county

// Whether figures on the map are known to be wrong, by reports that can't take their place yet.
pub fn Returns.is_outdated(self) -> Bool {
  // A total can't hide a correction that's later than it.
  claim every part, slot in @parts {
    if @total_in_use is some(total)
        and total.covers(part)
        and slot.accepted?.correction is some(own) {
      result or own.at <= total.as_of
    }
  }

  // Nor one that it doesn't carry, unless an editor has approved a total since.
  claim every part, slot in @parts {
    if @total_in_use is some(total)
        and total.covers(part)
        and slot.accepted?.correction is some(own) {
      result or total.reflects(own) or (@settled_as_of is some(settled) and own.at <= settled)
    }
  }

  // Nor can it hide a total that corrects it, or that an editor has approved in its place.
  claim if @total_in_use is some(total) and @total.accepted is some(latest) and latest != total {
    result or not (latest.corrects(total) or @total.approved_as_of == latest.as_of)
  }

  // No report on the map can hide a stale correction that no editor has overruled.
  claim every subject, stale in @stale_corrections.latest {
    result
      or stale.is_overruled
      or every report in @shown() { not stale_corrections.lacks(report, subject, stale.at) }
  }

  // Nor can the limit, nor a part of a total whose correction stands.
  claim result or not (@has_outdated_limit() or @shows_doubted_part(@total_in_use))

  if @lacks_stale_correction(@total_in_use) { return true }
  if @may_undo_total_correction(@total_in_use) { return true }
  if @total_in_use is some(total) {
    // Parts that have caught up would be on the map, unless they came to less than the total.
    if @has_revised_part(total, total.as_of) or @have_parts_caught_up(total) { return true }
    if @lacks_part_correction(total) { return true }
  }

  latest = @total.accepted else return false
  if @total_in_use is some(total) {
    if total == latest { return false }

    // If the two have the same time, an editor has chosen the latest.
    if latest.is_corrected_after(total.as_of) or latest.as_of == total.as_of { return true }
  } else if latest.is_sum_of(@parts_of(latest)) {
    return false
  }

  displaced = @displaced_by(latest)
  if @total.approved_as_of is some(approved) and displaced.any(shown => shown.as_of < approved) {
    return true
  }

  // A total only names its latest correction, but lower counts give away an earlier one.
  correction = latest.correction else return false
  earlier = displaced.filter(shown => shown.as_of <= latest.as_of)
  if Counts.of(earlier).exceeds(latest.counts()) { return true }

  // It doesn't say which part was corrected, so only the time can show that this is on the map.
  displaced.any(shown => shown.as_of < correction.at)
    and not displaced.any(shown => shown.correction?.at == correction.at)
}

// A total that's set aside can still show that its parts are wrong.
fn Returns.are_parts_outdated(self) -> Bool {
  claim result == @has_outdated_parts()

  if @lacks_stale_correction(none) or @may_undo_total_correction(none) { return true }
  if @total.held is some(hold) and @do_parts_lack_correction(hold.report) { return true }
  if @hold_in_use is some(hold) and @do_parts_lack_correction(hold.report) { return true }

  latest = @total.accepted else return false
  if @do_parts_lack_correction(latest) { return true }
  if @hold_in_use?.report == latest { return false }
  earlier = @parts_of(latest).filter(part => part.as_of <= latest.as_of)
  Counts.of(earlier).exceeds(latest.counts())
}

// Whether the limit, this total or a part outside it lacks a stale correction that no editor has
// overruled.
fn Returns.lacks_stale_correction(self, total: Report?) -> Bool {
  if @stale_corrections.of_limit is some(stale) and @limit.accepted is some(limit) {
    if not stale.is_overruled and not limit.carries(stale.at) { return true }
  }

  @stale_corrections.latest.any((subject, stale) => {
    shown = if subject is some(part) and not (total is some(sum) and sum.covers(part)) {
      @accepted_for(:part(part))
    } else {
      total
    }

    not stale.is_overruled
      and shown is some(report)
      and stale_corrections.lacks(report, subject, stale.at)
  })
}

// Whether a part that may lack a total's correction is on the map beside this total.
fn Returns.may_undo_total_correction(self, total: Report?) -> Bool {
  @total_corrections.standing.any((_, first) => @parts.any((part, slot) => {
    slot.accepted is not none
      and first.covers(part)
      and not (total is some(sum) and sum.covers(part))
  }))
}

// Whether the total on the map doesn't carry a part's correction that no editor has settled.
fn Returns.lacks_part_correction(self, total: Report) -> Bool {
  @parts.any((part, slot) => {
    correction = slot.accepted?.correction else return false
    total.covers(part) and not total.reflects(correction) and not @is_settled(correction.at)
  })
}

// The total doesn't say which part was corrected, so it may be any that's older than the
// correction. A part's later correction may be to something else, so only the same time will do.
fn Returns.do_parts_lack_correction(self, total: Report) -> Bool {
  claim result == @may_hide_correction_of(total)

  correction = total.correction else return false
  parts = @parts_of(total)
  parts.any(part => part.as_of < correction.at)
    and not parts.any(part => part.correction?.at == correction.at)
}

// Finds the grounds for holding a total, as it arrives and while it's on the map. review.stet
// weighs them.
part of county

fn Returns.context_of(self, total: Report) -> review.Context {
  review.Context {
    previous: @total.accepted,
    displaced: @displaced_by(total),
    parts: @parts_of(total),
    has_revised_part: @total.accepted is some(last) and @has_revised_part(total, last.as_of),
    has_suspect_part: @may_have_suspect(total) or @parts.any((part, slot) => {
      total.covers(part)
        and slot.is_held_or_rejected_at(total.as_of, settled: @total.approved_as_of)
    }),
    follows_doubted: @follows_doubted(total),
    drops_part_on_map: @drops_part_on_map(total),
  }
}

// The total on the map needn't be the last that was accepted, which may be waiting or rejected.
fn Returns.drops_part_on_map(self, total: Report) -> Bool {
  on_map = @total_on_map else return false

  // Once an editor has approved a total since, it's the latest that says which parts to keep.
  is_approved_since = @total.approved_as_of is some(approved) and approved >= on_map.as_of
  if is_approved_since and @total.accepted is not none { return false }
  not total.includes_all_of(on_map)
}

// A doubted total is one that's held on the map, or whose rejection counts. A new total may have
// the same mistake.
fn Returns.follows_doubted(self, total: Report) -> Bool {
  claim result == (@has_doubted_total_by(total.as_of) and not @has_figures_on_map(total))

  if @total_on_map is some(on_map) {
    if on_map.says_same_as(total) { return false }

    // Until the poll ends, the hold may be that of a total which has left the map.
    is_held = @hold_on_map is some(hold) and hold.report.says_same_as(on_map)
    if is_held and on_map.as_of <= total.as_of { return true }
  }

  @rejections.any(date => date <= total.as_of)
}

// Whether a new total may have a part's suspect figures, even if that part has been mended since.
fn Returns.may_have_suspect(self, total: Report) -> Bool {
  // A copy of the total that's held on the map takes over its hold instead.
  if @hold_on_map is some(hold) and hold.report.says_same_as(total) { return false }

  // If it's no lower than the total on the map, or a held one, it may have whatever that has.
  counts = total.counts()
  var moments: List<Moment> = [total.as_of]
  if @total_on_map is some(on_map) and not on_map.counts().exceeds(counts) {
    moments.extend([@hold_on_map?.since else on_map.as_of, on_map.as_of])
  }

  if @total.held is some(hold) and not hold.report.counts().exceeds(counts) {
    // Rejecting the total that the held one built on doesn't clear it.
    for earlier in [hold] + @total.rejected {
      if not earlier.report.counts().exceeds(counts) {
        moments.extend([earlier.since, earlier.report.as_of])
      }
    }
  }

  dates = moments.flat_map(moment => @suspect_dates_in(total, moment, with_corrected: true))
  dates.any(date => not (@total.approved_as_of is some(approved) and date <= approved))
}

// Holds the total on the map if its parts give grounds, and ends the hold of one that has left it.
fn Returns.review_total_on_map(edit self, edit next_id: Int) {
  claim @keeps_hold_of(old self) and @keeps_bars_of(old self)
  claim @holds_total_with_grounds()

  // A hold needs grounds, or is an earlier one. Only an approval settles any grounds.
  claim if @hold_on_map is some(hold) {
    @has_grounds_against(hold.report)
      or (old @hold_on_map is some(earlier) and earlier.report.has_figures_of(hold.report))
  }

  claim @settled_as_of == old @settled_as_of or @settled_as_of == @total.approved_as_of
  claim identical(self, Returns {
    ..old self,
    hold_on_map: @hold_on_map,
    settled_as_of: @settled_as_of,
  })

  claim every measure: Measure {
    @floor(measure) == (old self).floor(measure)
      and @amount_on_map(measure) == (old self).amount_on_map(measure)
  }

  total = @total_on_map else {
    @hold_on_map = none
    return
  }

  if @total.approved_as_of is some(approved) and approved <= total.as_of {
    @settled_as_of = approved
  }

  // A hold outlasts its grounds: rejecting a precinct's typo doesn't take it out of the total.
  if @hold_on_map?.report == total { return }

  earlier = @hold_on_map.take()
  suspicion = review.of_total_on_map(total, @parts_of(total), @held_dates_in(total), @settled_as_of)
  prove (suspicion is not none) == @has_grounds_against(total)

  // Nor does a later time take it out, so the same figures keep their hold and its id.
  if earlier is some(hold) and hold.report.says_same_as(total) {
    @hold_on_map = Hold { ..hold, report: total, suspicion: suspicion else hold.suspicion }
  } else if suspicion is some(reason) {
    @hold_on_map = Hold { id: next_id, report: total, suspicion: reason, since: total.as_of }
    next_id += 1
  }
}

// A hold stands for a run of reports, so it has the date of the first as well as the latest.
fn Returns.held_dates_in(self, total: Report) -> List<Moment> {
  claim every date: Moment {
    result.has(date)
      == (@suspect_dates_in(total, total.as_of, with_corrected: false).has(date)
        or any part, slot in @parts {
          total.covers(part)
            and slot.held is some(hold)
            and (hold.since == date or hold.report.as_of == date)
        })
  }

  // Figures that were corrected before an editor saw them only leave the total outdated.
  var dates = @suspect_dates_in(total, total.as_of, with_corrected: false)
  for part, slot in @parts {
    if slot.held is some(hold) and total.covers(part) {
      dates.extend([hold.since, hold.report.as_of])
    }
  }

  dates
}

fn Returns.suspect_dates_in(
  self,
  total: Report,
  moment: Moment,
  with_corrected: Bool,
) -> List<Moment> {
  var dates = List<Moment>()
  for part, slot in @parts {
    if total.covers(part) { dates += slot.suspects.dates_at(moment, with_corrected) }
  }

  dates
}

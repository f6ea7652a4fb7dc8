// Chooses the reports that are on the map.
part of county

// The reports on the map: the total in use, and each part that it doesn't include.
pub fn Returns.shown(self) -> List<Report> {
  // No ballot is on the map twice.
  claim every part: Part { result.count(report => report.covers(part)) <= 1 }

  // None is left off it, unless it's only in a total that isn't in use.
  claim every part, slot in @parts {
    if slot.accepted is not none { result.any(report => report.covers(part)) }
  }

  // Nothing else is on it.
  claim every report in result {
    identical(@total_in_use, report)
      or any part, slot in @parts { identical(slot.accepted, report) and not @is_in_total(part) }
  }

  // Nothing on it has figures that are barred.
  claim every report in result { not @bars(report) }

  claim every measure: Measure {
    result.sum(report => report.amount(measure)) == @on_map(measure)
  }

  var shown = List<Report>()
  if @total_in_use is some(total) { shown.push(total) }
  for part, slot in @parts {
    if slot.accepted is some(report) and not @is_in_total(part) { shown.push(report) }
  }

  shown
}

// The map moves to the latest total unless that would displace something newer, and from a total to
// its parts once they can stand in for it. Parts are preferred since they can change one by one.
fn Returns.choose_total(edit self) {
  // A total never takes the place of anything newer on the map.
  claim if @total_in_use is some(total) and not identical(@total_in_use, old @total_in_use) {
    every shown in (old self).shown() {
      shown.as_of <= total.as_of or (shown.scope is :part(part) and not total.covers(part))
    }
  }

  claim @keeps_bars_of(old self)
  claim identical(self, Returns { ..old self, total_in_use: @total_in_use })
  claim @keeps_floor_of(old self) or ((old self).hides_revision() and @total_in_use is none)
  claim @is_at_rest()

  if @total.accepted is some(latest) {
    if @displaced_by(latest).all(shown => shown.as_of <= latest.as_of) { @total_in_use = latest }
  }

  spec due = @total_in_use
  if @total_in_use is some(total) and @can_parts_replace(total) { @total_in_use = none }

  prove every measure: Measure {
    @floor(measure) == @on_map(measure)
      and (((old self).hides_revision() and @total_in_use is none)
        or @on_map(measure) >= (old self).floor(measure))
  } by {
    floor_after_choice(old self, self, due, measure)
  }
}

fn Returns.can_parts_replace(self, total: Report) -> Bool {
  // They say the same as the total, or else none is older and they're no lower unless revised.
  claim if result { @is_borne_out(total) or @is_overtaken(total) }
  claim if @is_overtaken(total) { result }

  parts = @parts_of(total)
  if total.is_sum_of(parts) { return true }
  if not @have_parts_caught_up(total) { return false }
  not total.counts().exceeds(Counts.of(parts)) or @has_revised_part(total, total.as_of)
}

// Whether each part in the total has its own report, and none of those is older than the total.
fn Returns.have_parts_caught_up(self, total: Report) -> Bool {
  claim result == @has_caught_up_with(total)

  total.parts()
    .all(part => @accepted_for(:part(part)) is some(report) and report.as_of >= total.as_of)
}

// The reports that would leave the map if this total were used.
fn Returns.displaced_by(self, total: Report) -> List<Report> {
  claim every measure: Measure {
    amount_in(result, measure) == @amount_displaced(total, measure)
  }

  claim (any shown in result { shown.as_of > total.as_of }) == @has_to_wait(total)
  claim (any shown in result { total.corrects(shown) }) == @is_corrected_by(total)

  var displaced = List<Report>()
  if @total_in_use is some(earlier) { displaced.push(earlier) }
  for part, slot in @parts {
    if slot.accepted is some(report) and total.covers(part) and not @is_in_total(part) {
      displaced.push(report)
    }
  }

  displaced
}

// Chooses the reports that are on the map.
part of county

// The reports on the map: the total that was chosen, and each part that it doesn't include.
pub fn Returns.reports_on_map(self) -> List<Report> {
  // No ballot is on the map twice.
  claim every part: Part { result.count(report => report.covers(part)) <= 1 }

  // None is left off it, unless it's only in a total that isn't on the map.
  claim every part, slot in @parts {
    if slot.accepted is not none { result.any(report => report.covers(part)) }
  }

  // Nothing else is on it.
  claim every report in result {
    identical(@total_on_map, report)
      or any part, slot in @parts { identical(slot.accepted, report) and not @is_in_total(part) }
  }

  // Nothing on it has figures that are barred.
  claim every report in result { not @bars(report) }

  claim every measure: Measure {
    result.sum(report => report.amount(measure)) == @amount_on_map(measure)
  }

  var reports = List<Report>()
  if @total_on_map is some(total) { reports.push(total) }
  for part, slot in @parts {
    if slot.accepted is some(report) and not @is_in_total(part) { reports.push(report) }
  }

  reports
}

// The map moves to the latest total unless that would displace something newer, and from a total to
// its parts once they can stand in for it. Parts are preferred since they can change one by one.
fn Returns.choose_total(edit self) {
  // A total never takes the place of anything newer on the map.
  claim if @total_on_map is some(total) and not identical(@total_on_map, old @total_on_map) {
    every report in (old self).reports_on_map() {
      report.as_of <= total.as_of or (report.scope is :part(part) and not total.covers(part))
    }
  }

  claim @keeps_bars_of(old self)
  claim identical(self, Returns { ..old self, total_on_map: @total_on_map })
  claim @keeps_floor_of(old self) or ((old self).hides_revision() and @total_on_map is none)
  claim @is_at_rest()

  if @total.accepted is some(latest) {
    if @displaced_by(latest).all(report => report.as_of <= latest.as_of) { @total_on_map = latest }
  }

  spec due = @total_on_map
  if @total_on_map is some(total) and @can_parts_replace(total) { @total_on_map = none }

  prove every measure: Measure {
    @floor(measure) == @amount_on_map(measure)
      and (((old self).hides_revision() and @total_on_map is none)
        or @amount_on_map(measure) >= (old self).floor(measure))
  } by {
    floor_after_choice(old self, self, due, measure)
  }
}

fn Returns.can_parts_replace(self, total: Report) -> Bool {
  // They say the same as the total, or else none is older and they're no lower unless revised.
  claim if result { @is_borne_out(total) or @is_overtaken(total) }
  claim if @is_overtaken(total) { result }

  parts = @parts_of(total)
  if total.is_sum_of(parts) { return true }
  if not @have_parts_caught_up(total) { return false }
  not total.counts().exceeds(Counts.of(parts)) or @has_revised_part(total, total.as_of)
}

// Whether each part in the total has its own report, and none of those is older than the total.
fn Returns.have_parts_caught_up(self, total: Report) -> Bool {
  claim result == @has_caught_up_with(total)

  total.parts()
    .all(part => @accepted_for(:part(part)) is some(report) and report.as_of >= total.as_of)
}

// The reports that would leave the map if this total were used.
fn Returns.displaced_by(self, total: Report) -> List<Report> {
  claim every measure: Measure {
    amount_in(result, measure) == @amount_displaced(total, measure)
  }

  claim (any report in result { report.as_of > total.as_of }) == @has_to_wait(total)
  claim (any report in result { total.corrects(report) }) == @is_corrected_by(total)

  var displaced = List<Report>()
  if @total_on_map is some(earlier) { displaced.push(earlier) }
  for part, slot in @parts {
    if slot.accepted is some(report) and total.covers(part) and not @is_in_total(part) {
      displaced.push(report)
    }
  }

  displaced
}

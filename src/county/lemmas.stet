// Why no step lowers a county's floor: the lemmas behind rule 3 in NOTES.md.
part of county

// A total stands in for its parts.
proof fn stands_in(total: Report, parts: Map<Part, Slot>, measure: Measure) {
  claim amount_with(total, parts, measure) - total.amount(measure)
    == amount_with(none, parts, measure) - amount_inside(total, parts, measure)
}

// Using a total loses no more than what it displaces.
proof fn displaces(known: Returns, total: Report, measure: Measure) {
  claim amount_with(total, known.parts, measure) - total.amount(measure)
    >= known.amount_on_map(measure) - known.amount_displaced(total, measure)
}

proof fn floor_after_choice(before: Returns, after: Returns, due: Report?, measure: Measure) {
  require has_same_reports(before, after)
  require identical(due, before.due_total())
  require if due is some(total) and (before.is_borne_out(total) or before.is_overtaken(total)) {
    after.total_on_map is none
      or (identical(after.total_on_map, due) and not before.is_overtaken(total))
  } else {
    identical(after.total_on_map, due)
  }

  claim after.floor(measure) == after.amount_on_map(measure)
  claim (before.hides_revision() and after.total_on_map is none)
    or after.amount_on_map(measure) >= before.floor(measure)

  if due is some(total) { stands_in(total, before.parts, measure) }
}

proof fn floor_after_total(before: Returns, after: Returns, total: Report, measure: Measure) {
  require identical(after.parts, before.parts)
    and identical(after.total_on_map, before.total_on_map)
  require identical(after.total.accepted, total)
  require before.has_to_wait(total)
    or total.amount(measure) >= before.amount_displaced(total, measure)
  claim after.floor(measure) >= before.floor(measure)

  displaces(before, total, measure)
}

// The part's accepted report is the same as before, or else is later and no lower.
proof fn floor_after_part(before: Returns, after: Returns, part: Part, measure: Measure) {
  require identical(after.total.accepted, before.total.accepted)
    and identical(after.total_on_map, before.total_on_map)
  require every other: Part {
    other == part or identical(after.parts.get(other), before.parts.get(other))
  }

  require after.parts.get(part)?.approved_as_of == before.parts.get(part)?.approved_as_of
  require identical(after.parts.get(part)?.accepted, before.parts.get(part)?.accepted)
    or (after.parts.get(part)?.accepted is some(report)
      and if before.parts.get(part)?.accepted is some(earlier) {
        report.as_of > earlier.as_of and report.amount(measure) >= earlier.amount(measure)
      } else {
        true
      })

  require differs_by_part(before.parts, after.parts, part)
  claim after.floor(measure) >= before.floor(measure)

  prove after.amount_on_map(measure) >= before.amount_on_map(measure)

  if before.total.accepted is some(latest) {
    prove amount_with(latest, after.parts, measure) >= amount_with(latest, before.parts, measure)
    prove if before.has_to_wait(latest) { after.has_to_wait(latest) }
    if before.total_on_map is none
        and before.is_overtaken(latest)
        and not after.has_to_wait(latest) {
      prove not latest.covers(part)
        or identical(after.parts.get(part)?.accepted, before.parts.get(part)?.accepted)
      prove every each: Measure {
        amount_inside(latest, after.parts, each) == amount_inside(latest, before.parts, each)
      } by {
        stands_in(latest, before.parts, each)
        stands_in(latest, after.parts, each)
      }

      prove after.has_caught_up_with(latest)
      prove if before.is_revised(latest, latest.as_of) { after.is_revised(latest, latest.as_of) }
    }
  }
}

proof fn floor_after_nothing(before: Returns, after: Returns, measure: Measure) {
  require has_same_reports(before, after) and identical(after.total_on_map, before.total_on_map)
  claim after.floor(measure) == before.floor(measure)
    and after.amount_on_map(measure) == before.amount_on_map(measure)
}

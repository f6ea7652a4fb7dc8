import ./samples { corrected, limit, part, total }

const nothing_known = Context {
  previous: none,
  displaced: [],
  parts: [],
  has_revised_part: false,
  has_suspect_part: false,
  follows_doubted: false,
  drops_part_on_map: false,
}

fn after_part(previous: Report, report: Report) -> Suspicion? { of_part(report, previous, 100) }

// `previous` and `parts` are on the map together, so they mustn't overlap.
fn after_total(previous: Report?, parts: List<Report>, report: Report) -> Suspicion? {
  var displaced = copy parts
  if previous is some(before) { displaced.push(before) }
  of_total(report, Context { ..nothing_known, previous, displaced, parts }, 100)
}

test "a part may grow by up to the allowed jump" {
  expect of_part(part("P1", 0, 60, 40), none, 100) is none
  expect of_part(part("P1", 0, 60, 41), none, 100) == :jump
  expect after_part(part("P1", 0, 60, 40), part("P1", 1, 160, 40)) is none
  expect after_part(part("P1", 0, 60, 40), part("P1", 1, 160, 41)) == :jump
}

test "a count may fall only with a correction that's later than it" {
  before = part("P1", 10, 60, 40)
  expect after_part(before, part("P1", 20, 59, 50)) == :drop
  expect after_part(before, corrected(part("P1", 20, 40, 60), 15)) is none
  expect after_part(corrected(before, 5), corrected(part("P1", 20, 59, 50), 5)) == :drop
}

test "a correction doesn't excuse a jump" {
  expect after_part(part("P1", 0, 60, 40), corrected(part("P1", 5, 600, 40), 5)) == :jump
}

test "an old copy with a new time doesn't undo a correction" {
  expect after_part(corrected(part("P1", 5, 50, 40), 5), part("P1", 9, 60, 40)) == :lacks_correction
  expect after_total(none, [corrected(part("P1", 5, 50, 40), 5)], total("P1", 9, 60, 40))
    == :lacks_correction
  expect after_total(corrected(total("P1", 5, 50, 40), 5), [], total("P1", 9, 60, 40))
    == :lacks_correction
}

test "two different reports can't both be right at one time" {
  expect after_part(part("P1", 5, 1, 1), part("P1", 5, 2, 1)) == :conflict
  expect after_total(total("P1", 5, 1, 1), [], total("P1", 5, 2, 1)) == :conflict
  expect of_limit(limit(5, 10), limit(5, 11), 100) == :conflict
}

test "a total is compared with all that it would displace" {
  (before, outside) = (total("P1", 0, 300, 300), part("P2", 1, 50, 50))
  expect after_total(before, [outside], total("P1 P2", 2, 349, 400)) == :drop
  expect after_total(before, [outside], corrected(total("P1 P2", 2, 349, 400), 2)) is none
  expect after_total(before, [outside], total("P1 P2", 2, 400, 400)) is none
  expect after_total(before, [outside], total("P1 P2", 2, 401, 400)) == :jump
}

test "a total that's behind a newer part isn't a drop" {
  expect after_total(none, [part("P1", 9, 50, 50)], total("P1", 5, 10, 10)) is none
}

test "a total that its parts bear out needs no correction of its own" {
  parts: List<Report> = [corrected(part("P1", 5, 50, 40), 5)]
  previous = total("P1", 0, 60, 40)
  context = Context { ..nothing_known, previous, displaced: parts, parts, has_revised_part: true }
  expect of_total(total("P1", 9, 50, 40), context, 100) is none
  expect of_total(total("P1", 9, 50, 40), Context { ..context, parts: [] }, 100) == :drop
}

test "parts that are out of date don't bear out an old total with a new time" {
  (old_part, old_total) = (part("P1", 0, 60, 40), total("P1", 9, 60, 40))
  (grown, lowered) = (total("P1", 5, 70, 40), corrected(total("P1", 5, 50, 40), 5))
  context = Context { ..nothing_known, parts: [old_part] }
  expect of_total(old_total, Context { ..context, previous: grown }, 100) == :drop
  expect of_total(old_total, Context { ..context, previous: lowered }, 100) == :lacks_correction
}

test "a total can't bring in a suspect part, or quietly lose one" {
  context = Context { ..nothing_known, has_suspect_part: true }
  expect of_total(total("P1", 9, 50, 40), context, 100) == :suspect_part
  expect after_total(total("P1 M1", 0, 5, 5), [], total("P1", 1, 5, 5)) == :loses_part
  expect after_total(total("P1 M1", 0, 5, 5), [], corrected(total("P1", 1, 5, 5), 1)) == :loses_part
}

test "a limit may rise freely, and fall by up to the allowed jump" {
  expect of_limit(limit(1, 9000), limit(0, 500), 100) is none
  expect of_limit(limit(1, 400), limit(0, 500), 100) is none
  expect of_limit(limit(1, 399), limit(0, 500), 100) == :limit_drop
}

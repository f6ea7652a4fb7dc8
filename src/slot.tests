import ./samples { corrected, minute, part }

fn Slot.review(edit self, report: Report, id: Int = 1) -> Outcome {
  @offer(report, review.of_part(report, @accepted, 100), id)
}

fn slot_with(report: Report) -> Slot {
  var slot = Slot {}
  expect slot.review(report) == :accepted
  slot
}

test "an older report is stale, even if it's higher or a correction" {
  var slot = slot_with(part("P1", 10, 5, 5))
  expect slot.review(part("P1", 9, 6, 6)) == :stale
  expect slot.review(corrected(part("P1", 9, 4, 4), 9)) == :stale
  expect slot.review(part("P1", 10, 5, 5)) == :repeated
  expect slot == slot_with(part("P1", 10, 5, 5))
}

test "a correction lowers a count, and the copy from before it is stale" {
  var slot = slot_with(part("P1", 10, 50, 5))
  expect slot.review(corrected(part("P1", 11, 5, 5), 11)) == :accepted
  expect slot.review(part("P1", 10, 50, 5)) == :stale
  expect slot.accepted?.ballots == 10
}

test "a jump waits until it's approved" {
  var slot = slot_with(part("P1", 0, 5, 5))
  expect slot.review(part("P1", 1, 500, 5), id: 7) == :held(7)
  expect slot.review(part("P1", 2, 500, 5), id: 8) == :repeated
  expect slot.accepted == part("P1", 0, 5, 5)

  slot.decide(7, :approve)
  expect slot.accepted == part("P1", 2, 500, 5) and slot.held is none
  expect slot.is_revised_after(minute(1)) and not slot.is_revised_after(minute(2))
}

test "new figures take a hold's place under a new id" {
  var slot = Slot {}
  expect slot.review(part("P1", 2, 500, 5), id: 7) == :held(7)
  expect slot.review(part("P1", 1, 400, 5), id: 8) == :stale
  expect slot.review(part("P1", 3, 900, 5), id: 8) == :held(8)
  expect slot.decide(7, :approve) fails :no_such_hold
  expect slot.is_held_or_rejected_at(minute(2))
}

test "only a newer report that's accepted ends a hold" {
  var slot = Slot {}
  expect slot.review(part("P1", 2, 500, 5)) == :held(1)
  expect slot.review(part("P1", 1, 40, 5)) == :accepted and slot.held is not none
  expect slot.review(part("P1", 3, 50, 5)) == :accepted and slot.held is none
}

test "rejected figures stay out until an editor changes their mind" {
  var slot = Slot {}
  expect slot.review(part("P1", 1, 150, 5)) == :held(1)
  slot.decide(1, :reject)
  expect slot.is_held_or_rejected_at(minute(1)) and not slot.is_held_or_rejected_at(minute(0))

  expect slot.review(part("P1", 2, 90, 5)) == :accepted
    and not slot.is_held_or_rejected_at(minute(9))
  expect slot.decide(1, :approve) fails :overtaken
  expect slot.review(part("P1", 3, 150, 5)) == :repeated and slot.held is none

  slot.decide(1, :approve)
  expect slot.accepted == part("P1", 3, 150, 5) and slot.rejected.is_empty()
}

test "a conflict is settled once" (decision: Decision) {
  (first, second) = (part("P1", 1, 5, 5), part("P1", 1, 6, 5))
  var slot = slot_with(first)
  expect slot.review(second) == :held(1)
  slot.decide(1, decision)
  expect slot.review(first) == :repeated and slot.review(second) == :repeated
  expect slot.accepted == if decision is :approve { second } else { first }
}

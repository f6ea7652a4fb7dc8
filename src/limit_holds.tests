import ./nights/night { Night, night_after }
import ./samples { limit, part }

// A limit of 200 at 0 is rejected in favor of 100.
fn rejected_limit() -> Night {
  var night = night_after([limit(0, 100), limit(0, 200)])
  night.decide(1, :reject)
  night
}

test "a limit that falls too far waits for an editor, and stays out if it's rejected" (
  decision: Decision,
) {
  var night = night_after([limit(0, 900), part("P1", 1, 30, 30), limit(2, 90)])
  expect night.held() == [(1, :limit_drop)] and night.known.uncounted_at_most() == 840

  night.decide(1, decision)
  night.poll([limit(3, 90)])
  expect night.held().is_empty()
  expect night.known.uncounted_at_most() == if decision is :approve { 30 } else { 840 }
}

test "a rejected limit that was ignored while it was lower is held once it's higher" {
  var night = rejected_limit()
  night.poll([limit(1, 300), limit(5, 200)])
  expect night.held().is_empty()
  night.poll([limit(3, 100), limit(5, 200), limit(6, 200)])
  expect night.held() == [(2, :rejected_limit)] and night.known.uncounted_at_most() == 100
}

test "approving a limit by any of its ids takes back all of its rejections" {
  var night = rejected_limit()
  night.poll([limit(1, 200)])
  night.decide(2, :reject)
  night.poll([limit(2, 200)])
  night.decide(each(1, 2, 3), :approve)
  expect night.held().is_empty() and night.known.limit.accepted == limit(2, 200)

  night.poll([limit(3, 150), limit(4, 200)])
  expect night.held().is_empty() and night.known.limit.accepted == limit(4, 200)
}

// Reports, and starts of nights, that the tests in more than one file use.
import ../reports { Report }
import ../samples { corrected, limit, part, total }
import ./newsroom { editor, held_ids, output, poll, publish, rows }

// The state's total has a typo of P3's in it, and arrives before P3's own report, which is left for
// the next poll.
pub fn total_before_typo(typo_at: Int = 140) {
  early: List<Report> = [limit(130, 6100), part("P1", 130, 400, 500), part("P2", 130, 300, 400)]
  expect poll(county: early) == ""
  expect poll(state: [total("P1 P2 P3", 141, 4700, 1300)]) == ""
  publish("county", rows(early + [part("P3", typo_at, 4000, 400)]))
}

// P3 is hold 1, and the total is hold 2.
pub fn reject_typo_inside_total() {
  total_before_typo()
  expect poll() == "2 reports are held." and held_ids() == [1, 2]
  editor("reject", 1)
}

pub fn early_total() -> List<Report> { [limit(120, 3000), total("P1 P2 P3", 130, 600, 600)] }

pub fn newer_precincts() -> List<Report> {
  [part("P1", 125, 200, 200), part("P2", 150, 300, 800), part("P3", 150, 300, 900)]
}

// The state has stopped, and its last total hides newer precincts.
pub fn frozen_county() {
  expect poll(county: early_total()) == ""
  expect output("behind night") == "Nothing is waiting."
  expect poll(county: newer_precincts()) == ""
}

// P1 has a typo for 140/100, which only the corrected total mends.
pub fn uncorrected_precincts(at: Int) -> List<Report> {
  [part("P1", at, 1400, 100), part("P2", at, 300, 700)]
}

pub fn corrected_total() -> Report { corrected(total("P1 P2", 135, 440, 800), 135) }

// Plays random nights on which the servers may send any figures, several to a poll, and watches
// only the counts on the map: rules 3, 4 and 5 in NOTES.md.
import ../election { MaxJump }
import ../reports { Report }
import ../samples { corrected, limit, part, total }
import ../slot { Decision }
import ./night { Night }

type Place = Int where 0 <= it <= 1
type Minute = Int where 0 <= it <= 4
type Votes = u32 where it <= 4

const names: List<Text> = ["P1", "P2"]
const max_jump = MaxJump { precinct: 2, mail_batch: 2, total: 3 }

// `age` is how far behind the clock a report is.
data Sent {
  is_total: Bool,
  place: Place,
  age: Minute,
  ash: Votes,
  birch: Votes,
  is_corrected: Bool,
}

type Step = poll(Sent) | poll_two(Sent, Sent) | decide(pick: u8, Decision)

// The clock moves on at every step, so that a night has many different times.
fn new_night() -> Night { Night.new(max_jump, steps_per_minute: 1) }

fn Night.report(self, sent: Sent, has_corrections: Bool) -> Report {
  at = @now() - sent.age
  report = if sent.is_total {
    total(names[..sent.place + 1].join(" "), at, sent.ash, sent.birch)
  } else {
    part(names[sent.place], at, sent.ash, sent.birch)
  }

  if sent.is_corrected and has_corrections { corrected(report, at) } else { report }
}

// Returns the poll's reports, or none for a decision.
fn Night.play(edit self, step: Step, has_corrections: Bool = true) -> List<Report>? {
  @tick()
  sent: List<Sent> = match step {
    :poll(only) => [only]
    :poll_two(first, second) => [first, second]
    :decide(pick, decision) => {
      _ = @decide_on_waiting(pick, decision)
      return none
    }
  }

  reports = sent.map(each => @report(each, has_corrections))
  @poll(reports)
  reports
}

fn counts(reports: [Report]) -> [Int; 3] {
  [
    reports.sum(report => Int(report.ballots)),
    reports.sum(report => report.votes_for("ash")),
    reports.sum(report => report.votes_for("birch")),
  ]
}

fn rises_over(after: [Report], before: [Report], allowed: Int) -> Bool {
  (new_counts, old_counts) = (counts(after), counts(before))
  any index in 0..3 { new_counts[index] > old_counts[index] + allowed }
}

test "a poll lowers a count only after a correction or an approval that's later than the map" (
  steps: List<Step>,
) {
  var night = new_night()
  for step in steps {
    before = night.known.reports_on_map()
    if night.play(step) is none { continue }
    if rises_over(before, night.known.reports_on_map(), 0) {
      revisions = night.sent.filter_map(report => report.correction?.at)
        + night.approved.map(report => report.as_of)
      expect before.any(report => revisions.any(time => time > report.as_of))
    }
  }
}

// Whether one of its precincts has had a correction or an approval that's later than it.
fn Night.is_overruled(self, sum: Report) -> Bool {
  sum.parts().any(own => {
    is_corrected =
      @known.accepted_for(:part(own)) is some(report) and report.is_corrected_after(sum.as_of)
    is_corrected or @approved.any(report => report.is_for(own) and report.as_of > sum.as_of)
  })
}

test "a total jumps over what it displaces only by building on an earlier one that still stands" (
  steps: List<Step>,
) {
  var night = new_night()

  // Few nights come to have a waiting total by chance.
  if each(false, true) {
    night.poll([part("P1", night.now(), 0, 0)])
    night.poll([total("P1", night.now() - 1, 1, 1)])
  }

  for step in steps {
    before = night.known.reports_on_map()
    last = night.latest_total()
    reports = night.play(step) else continue
    [sent] = reports else continue
    if sent.scope is :part(_) or before.has(sent) or not night.known.reports_on_map().has(sent) {
      continue
    }

    displaced = before.filter(report => report.parts().any(own => sent.covers(own)))
    if rises_over([sent], displaced, max_jump.total) {
      expect last is some(sum)
        and not rises_over([sent], [sum], max_jump.total)
        and not night.is_overruled(Report { ..sent, as_of: sum.as_of })
    }
  }
}

test "no accepted reports come to more than the map and what it says is left" (
  steps: List<Step>,
  max_ballots: Votes,
) {
  var night = new_night()
  night.poll([limit(0, max_ballots + 2)])
  for step in steps {
    if step is :decide(_, :approve) { continue }
    _ = night.play(step, has_corrections: false)

    // A hold takes the mark away in any case.
    if not night.known.holds().is_empty() { continue }
    most = night.known.uncounted_at_most() else continue
    parts = names.filter_map(name => night.accepted(name))
    expect not rises_over(parts, night.known.reports_on_map(), most)

    sum = night.latest_total() else continue
    beside = parts.filter(report => not report.parts().any(own => sum.covers(own)))
    expect not rises_over(beside + [sum], night.known.reports_on_map(), most)
  }
}

test "when an editor lowers a precinct on the map, no total hides that without a caution" (
  steps: List<Step>,
) {
  var night = new_night()
  for step in steps {
    (before, approvals) = (night.known.reports_on_map(), night.approved.size)
    _ = night.play(step, has_corrections: false)
    if night.approved.size == approvals { continue }

    // An approved total settles the reports up to its time.
    approved = night.approved[approvals]
    if night.approved.any(report => report.scope is :total(_)) { return }
    earlier = before.first_where(report => report.scope == approved.scope) else continue
    if rises_over([earlier], [approved], 0) and not night.known.reports_on_map().has(approved) {
      expect night.known.is_outdated()
        or night.known.holds().any(hold => night.known.reports_on_map().has(hold.report))
    }
  }
}

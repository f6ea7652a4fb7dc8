// Plays random nights on which a precinct's count has a typo at some minutes, and so has the total
// for that minute. No editor approves anything, so once the typo's own report has arrived, it must
// never be on the map without a hold: rule 4 in NOTES.md.
import ../election { MaxJump }
import ../reports { Report }
import ../samples { corrected, minute, part, total }
import ./night { Night }

type Minute = Int where 0 <= it <= 5

// A typo is a jump for a precinct, but not for a total.
const typo = 150
const max_jump = MaxJump { precinct: 100, mail_batch: 100, total: 300 }

type Sent =
  | own(Minute)
  | sum(Minute)
  | unmended_sum(Minute)  // with the typo, whether or not the precinct has it by then

type Step = poll(Sent) | poll_two(Sent, Sent) | reject(pick: u8)

data Typos {
  has_typo: [Bool; 6],
  seen: List<Moment> = [],  // those that weren't stale when they arrived
}

fn Typos.report(self, sent: Sent) -> Report {
  match sent {
    :own(at) => part("P1", at, ash_at(at, @has_typo[at]), 0)
    :sum(at) => total("P1 P2", at, ash_at(at, @has_typo[at]), u32(at))
    :unmended_sum(at) => total("P1 P2", at, ash_at(at, true), u32(at))
  }
}

fn ash_at(at: Minute, has_typo: Bool) -> u32 {
  u32(at / 2 + if has_typo { typo } else { 0 })
}

fn shows_typo(report: Report) -> Bool { report.votes_for("ash") >= typo }

fn Typos.send(edit self, edit night: Night, sent: [Sent]) {
  newest = night.accepted("P1")?.as_of else minute(0)
  for each in sent {
    if each is :own(at) and @has_typo[at] and minute(at) >= newest { @seen.push(minute(at)) }
  }

  night.poll(sent.map(each => @report(each)))
}

fn Typos.play(edit self, edit night: Night, step: Step) {
  match step {
    :poll(sent) => @send(edit night, [sent])
    :poll_two(first, second) => @send(edit night, [first, second])
    :reject(pick) => _ = night.decide_on_waiting(pick, :reject)
  }
}

test "a typo whose own report has arrived is never on the map without a hold" (
  has_typo: [Bool; 6],
  steps: List<Step>,
) {
  var night = Night.new(max_jump), typos = Typos { has_typo }, is_caught = false
  var heirs = List<Report>()  // the totals that wait, and did so beside one that was caught
  for step in steps {
    waiting = night.known.holds().map(hold => hold.report)
    heirs = waiting.filter(report => is_caught or heirs.has(report))
    typos.play(edit night, step)
    on_map = night.known.reports_on_map()
    wrong = on_map.first_where(report => shows_typo(report)) else {
      is_caught = false
      continue
    }

    // Once it's caught on the map, a later total that still has it is no excuse.
    is_caught = is_caught or typos.seen.has(wrong.as_of) or heirs.has(wrong)
    expect not is_caught or night.known.holds().any(hold => hold.report == wrong)
  }
}

test "a total with a typo that has been seen stays off the map, however the typo is mended" {
  typo_at = each(0..3)
  sum_at = typo_at + each(0..2)
  mended_at = sum_at + each(1..3)
  var night = Night.new(max_jump), typos = Typos { has_typo: [true; 6] }
  night.poll([total("P1 P2", -1, 0, 0)])
  typos.send(edit night, [:own(typo_at)])
  if each(true, false) { night.decide(1, :reject) }

  mend = part("P1", mended_at, ash_at(mended_at, false), 0)
  sent = if each(true, false) { corrected(mend, each(typo_at..mended_at + 1)) } else { mend }
  night.poll([sent])
  typos.send(edit night, [:sum(sum_at)])
  expect not night.known.reports_on_map().any(report => shows_typo(report))
}

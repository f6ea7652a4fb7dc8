// The reports for one thing, such as a precinct, from both servers: the one that's accepted, and
// those that an editor has to decide on or has rejected.
part limit_holds, old_desks/slot

import bytes { Bytes }
import ./reports { Part, Report }
import ./review { Suspicion }
import ./suspects { Suspects }

pub data Hold {
  id: Int,
  report: Report,
  suspicion: Suspicion,
  since: Moment,  // the time of the first in this run of held reports

  // A rejected limit's time when it was rejected, which repeats don't move.
  rejected_as_of: Moment? = none,
}

pub type Slot {
  pub readonly accepted: Report? = none,
  pub readonly approved_as_of: Moment? = none,  // the time of the last report that was approved
  pub readonly held: Hold? = none,
  pub readonly rejected: List<Hold> = [],
  pub readonly withdrawn_as_of: Moment? = none,  // that of the last to be accepted, then rejected
  pub readonly suspects: Suspects = Suspects.new(),
}
  claim every method { @follows(old self) }

// The accepted report is never replaced by an older one, even by way of a rejection. If none takes
// its place, it's kept among the rejected.
pub spec fn Slot.follows(self, earlier: Slot) -> Bool {
  before = earlier.newest_accepted() else return true
  is_kept = if earlier.accepted is some(report) {
    @accepted is not none or @rejected.any(hold => hold.report == report)
  } else {
    true
  }

  is_kept and @newest_accepted() is some(after) and after >= before
}

pub Slot is Bytes

pub type Outcome = accepted | held(Int) | stale | repeated

pub table Decision | outcome: Str {
  approve          | "approved"
  reject           | "rejected"
}

pub table DecisionError | explanation: Str {
  no_such_hold          | "doesn't exist, is already approved, or has given way to a newer report"
  overtaken             | "is older than a report that has been accepted since"
}

pub fn Slot.new() -> Slot { Slot {} }

pub fn Slot.is_only_for(self, part: Part) -> Bool { @has_only(report => report.is_for(part)) }
pub fn Slot.is_only_for_totals(self) -> Bool { @has_only(report => report.scope is :total(_)) }
pub fn Slot.is_only_for_limits(self) -> Bool { @has_only(report => report.scope is :limit) }

// Whether an editor has rejected these figures, and no accepted report has them.
pub spec fn Slot.bars(self, figures: Report) -> Bool {
  (any hold in @rejected { hold.report.has_figures_of(figures) })
    and not (@accepted is some(report) and report.has_figures_of(figures))
}

// Whether this report or one no older has been accepted or is held, or its figures were rejected.
pub spec fn Slot.has_heard(self, report: Report) -> Bool {
  (@newest_accepted() is some(newest) and newest >= report.as_of)
    or (@held is some(hold) and hold.report.as_of >= report.as_of)
    or any hold in @rejected { hold.report.has_figures_of(report) }
}

// The time of the newest report that has been accepted, even if an editor has rejected it since.
pub fn Slot.newest_accepted(self) -> Moment? { @accepted?.as_of else @withdrawn_as_of }

// What's true of the slot after a report has been offered to it.
pub spec fn Slot.follows_offer(
  self,
  earlier: Slot,
  report: Report,
  suspicion: Suspicion?,
  outcome: Outcome,
) -> Bool {
  // Only a report that passed review is accepted, and no server can bring back rejected figures.
  accepts_fairly = if outcome is :accepted {
    suspicion is none
      and @accepted is some(now)
      and identical(now, report)
      and not any hold in earlier.rejected { hold.report.has_figures_of(report) }
  } else {
    identical(@accepted, earlier.accepted)
  }

  keeps_decisions = @approved_as_of == earlier.approved_as_of and every figures: Report {
    if earlier.bars(figures) { @bars(figures) }
  }

  // No report is dropped, except for one that's no older.
  drops_nothing = @has_heard(report) and every other: Report {
    if earlier.has_heard(other) { @has_heard(other) }
  }

  // Without an editor, a hold only gives way to a later report, or to its own figures.
  keeps_hold = if earlier.held is some(before) and @held?.id != before.id {
    report.as_of > before.report.as_of or report.has_figures_of(before.report)
  } else {
    true
  }

  accepts_fairly and keeps_decisions and drops_nothing and keeps_hold
}

pub spec fn Slot.lifts_bar_only_by_approval(
  self,
  earlier: Slot,
  id: Int,
  decision: Decision,
) -> Bool {
  every figures: Report {
    if earlier.bars(figures) and not @bars(figures) {
      decision is :approve
        and earlier.find_hold(id) is some(hold)
        and hold.report.has_figures_of(figures)
    }
  }
}

// `suspicion` is what the report's review found, and `id` is the id for a new hold.
pub fn Slot.offer(edit self, report: Report, suspicion: Suspicion?, id: Int) -> Outcome {
  claim @follows_offer(old self, report, suspicion, result)
  claim if report.scope is :part(part) and (old self).is_only_for(part) { @is_only_for(part) }

  if @is_stale(report) { return :stale }
  if @is_repeat(report) { return :repeated }

  is_rejected = @has_rejected(report)
  if (is_rejected or suspicion is not none) and report.scope is :part(_) { @suspects.add(report) }

  if is_rejected {
    @renew_rejected(report)
    :repeated
  } else if suspicion is some(reason) {
    @hold(report, reason, id)
  } else {
    @accept(report)
    :accepted
  }
}

pub fn Slot.all_reports(self) -> List<Report> {
  var all = @rejected.map(hold => hold.report)
  if @accepted is some(report) { all.push(report) }
  if @held is some(hold) { all.push(hold.report) }
  all
}

pub fn Slot.has_rejected(self, figures: Report) -> Bool {
  @rejected.any(hold => hold.report.says_same_as(figures))
}

pub fn Slot.find_hold(self, id: Int) -> Hold? {
  if @held is some(hold) and hold.id == id { return hold }
  @rejected.first_where(hold => hold.id == id)
}

// Decides on a report that was held on arrival, and never takes back the accepted one. An editor
// may approve what they rejected earlier, unless a newer report has been accepted.
//
// Only a total can be held or rejected after its figures were accepted. So the two methods after
// this one are used instead to approve the total on the map, and to reject any total.
pub fn Slot.decide(edit self, id: Int, decision: Decision) {
  claim if fails or decision is :reject { identical(@accepted, old @accepted) }
  claim @lifts_bar_only_by_approval(old self, id, decision)

  hold = @find_hold(id) else fail DecisionError.no_such_hold
  if decision is :approve and @is_stale(hold.report) { fail DecisionError.overtaken }

  @remove(hold)
  match decision {
    :approve => @approve(hold.report)
    :reject => @rejected.push(hold)
  }
}

// The total was accepted before it was held. A newer one may have followed it, and stays accepted.
pub fn Slot.approve_total_on_map(edit self, hold: Hold) {
  claim every figures: Report {
    if (old self).bars(figures) and not @bars(figures) { hold.report.has_figures_of(figures) }
  }

  @remove(hold)
  if @accepted == hold.report {
    @approve(hold.report)
  } else {
    @approved_as_of = max(@approved_as_of else hold.report.as_of, hold.report.as_of)
  }
}

// Takes back the accepted total too, if it has the same figures.
pub fn Slot.reject_total(edit self, hold: Hold) {
  claim @bars(hold.report)
  claim every figures: Report {
    if (old self).bars(figures) { @bars(figures) }
  }

  @remove(hold)
  if @accepted is some(current) and current.says_same_as(hold.report) {
    @rejected.push(Hold { ..hold, report: current })
    (@accepted, @withdrawn_as_of) = (none, current.as_of)
  } else {
    @rejected.push(hold)
  }
}

// Whether a server or an editor has vouched for a change to what was reported up to `moment`.
pub fn Slot.is_revised_after(self, moment: Moment) -> Bool {
  if @approved_as_of is some(approved) and approved > moment { return true }
  @accepted is some(report) and report.is_corrected_after(moment)
}

// Whether the last that was heard up to `moment` is a report that's held or was rejected. Reports
// up to `settled` don't count.
pub fn Slot.is_held_or_rejected_at(self, moment: Moment, settled: Moment? = none) -> Bool {
  if @held is some(hold) and hold.overlaps(after: settled, up_to: moment) { return true }
  @rejected.any(hold => {
    is_overtaken = @accepted is some(current) and hold.report.as_of <= current.as_of
    hold.overlaps(after: settled, up_to: moment) and not is_overtaken
  })
}

fn Slot.has_only(self, belongs: fn(Report) -> Bool) -> Bool {
  (if @accepted is some(report) { belongs(report) } else { true })
    and (if @held is some(hold) { belongs(hold.report) } else { true })
    and @rejected.all(hold => belongs(hold.report))
}

pub fn Slot.is_stale(self, report: Report) -> Bool {
  @newest_accepted() is some(newest) and report.as_of < newest
}

// Whether it has the accepted report's time, and nothing to add to it. Once an editor has settled a
// conflict, the other server's version isn't held in its turn.
fn Slot.is_repeat(self, report: Report) -> Bool {
  current = @accepted else return false
  is_settled = @approved_as_of == current.as_of
  report.as_of == current.as_of and (is_settled or report.says_same_as(current))
}

fn Slot.hold(edit self, report: Report, suspicion: Suspicion, id: Int) -> Outcome {
  if edit @held is some(hold) {
    if hold.report.says_same_as(report) {
      hold.renew(report)
      return :repeated
    }

    if report.as_of <= hold.report.as_of { return :stale }
  }

  // Different figures get a new id, so that an editor can't approve what they haven't seen.
  @held = Hold { id, report, suspicion, since: @held?.since else report.as_of }
  :held(id)
}

// The same figures may have been rejected under several ids.
fn Slot.renew_rejected(edit self, same: Report) {
  claim identical(self, Slot { ..old self, rejected: @rejected })
  claim @rejected.size == (old @rejected).size
    and every index, hold in @rejected { hold.report.has_figures_of((old @rejected)[index].report) }

  for edit hold in @rejected {
    if hold.report.says_same_as(same) { hold.renew(same) }
  }
}

fn Slot.remove(edit self, hold: Hold) {
  if @held?.id == hold.id { @held = none }
  @rejected.retain(earlier => earlier != hold)
}

fn Slot.approve(edit self, report: Report) {
  require not @is_stale(report)

  // Unless a correction was declared, the servers' totals may keep the figures that this replaces.
  if @accepted is some(overruled) and report.scope is :part(_) {
    if not report.is_corrected_after(overruled.as_of) {
      @suspects.add(Report { ..overruled, as_of: report.as_of })
    }
  }

  @approved_as_of = report.as_of
  @accept(report)

  // The editor has chosen among the reports for this time.
  if @held?.report.as_of == report.as_of { @held = none }
}

fn Slot.accept(edit self, report: Report) {
  require not @is_stale(report)

  @accepted = report
  @suspects.weigh_against(report)
  edit hold = @held else return
  if hold.report.as_of == report.as_of and not hold.report.says_same_as(report) {
    hold.suspicion = :conflict
  } else if hold.report.as_of <= report.as_of {
    @held = none
  }
}

// Whether any of the time from its first report to its latest is in this span.
fn Hold.overlaps(self, after: Moment?, up_to: Moment) -> Bool {
  @since <= up_to and not (after is some(start) and @report.as_of <= start)
}

// Keeps the latest copy, which can still be approved after the earlier ones have been overtaken.
fn Hold.renew(edit self, same: Report) {
  if same.as_of > @report.as_of { @report = same }
}

// All that's known of one contest in one county, and which of its reports are on the map.
// Here "the map" is as it would be with no totals set aside. A View gives what's written.
part county_view, county_corrections, county_rules, county_lemmas

import bytes { Bytes }
import ./election { MaxJump }
import ./reports { Counts, Measure, Part, Report, Scope, amount_in }
import ./review
import ./slot { Decision, DecisionError, Hold, Outcome, Slot }
import ./stale_corrections { StaleCorrections }
import ./total_corrections { TotalCorrections }

pub type Returns {
  parts: Map<Part, Slot> = Map(),
  total: Slot = Slot.new(),
  pub readonly limit: Slot = Slot.new(),

  // The total on the map. It may be older than the latest, if that would displace a newer part.
  total_in_use: Report? = none,

  // Its own hold, which is apart from the slot's so that a newer total can be held beside it.
  hold_in_use: Hold? = none,

  // The time of the last approved total that's no later than it. Reports up to then are settled.
  settled_as_of: Moment? = none,

  // The dates that totals had when they were rejected, until one that's no older is accepted or
  // approved. Earlier releases didn't save these, so read them by `rejection_dates`.
  rejections: List<Moment>? = none,

  pub readonly stale_corrections: StaleCorrections = StaleCorrections.new(),
  pub readonly total_corrections: TotalCorrections = TotalCorrections.new(),
}
  claim every part, slot in @parts { slot.is_only_for(part) }
  claim @total.is_only_for_totals() and @limit.is_only_for_limits()
  claim if @total_in_use is some(total) {
    total.scope is :total(_) and @total.newest_accepted() is some(newest) and total.as_of <= newest
  }

  claim if @hold_in_use is some(hold) { hold.report.scope is :total(_) }
  claim every method { @follows(old self) }

pub Returns is Bytes

pub fn Returns.new() -> Returns {
  claim result.is_at_rest()

  Returns {}
}

// The reports on the map: the total in use, and each part that it doesn't include.
pub fn Returns.shown(self) -> List<Report> {
  // No ballot is on the map twice.
  claim every part: Part { result.count(report => report.covers(part)) <= 1 }

  // None is left off it, unless it's only in a total that isn't in use.
  claim every part, slot in @parts {
    if slot.accepted is not none { result.any(report => report.covers(part)) }
  }

  // Nothing else is on it.
  claim every report in result {
    identical(@total_in_use, report)
      or any part, slot in @parts { identical(slot.accepted, report) and not @is_in_total(part) }
  }

  // Nothing on it has figures that are barred.
  claim every report in result { not @bars(report) }

  claim every measure: Measure {
    result.sum(report => report.amount(measure)) == @on_map(measure)
  }

  var shown = List<Report>()
  if @total_in_use is some(total) { shown.push(total) }
  for part, slot in @parts {
    if slot.accepted is some(report) and not @is_in_total(part) { shown.push(report) }
  }

  shown
}

// The most ballots that can still be added to those on the map, if that's known. It's worked out
// from what's shown, so it takes in any ballots that are held or waiting too.
pub fn Returns.uncounted_at_most(self) -> Int? {
  claim if result is some(uncounted) {
    uncounted >= 0
      and @limit.accepted is some(limit)
      and uncounted + @shown().sum(report => Int(report.ballots)) == limit.ballots
      and uncounted + @on_map(:ballots) == limit.ballots
  }

  uncounted = try @left_after(@shown())
  if @has_unshown_rise_over(u32(uncounted)) { none } else { uncounted }
}

// The limit less these reports' ballots.
fn Returns.left_after(self, shown: [Report]) -> Int? {
  limit = try @limit.accepted
  counted = shown.sum(report => Int(report.ballots))

  // A count that's above the limit shows that it isn't one.
  if counted > limit.ballots { return none }
  if @total.accepted is some(latest) and latest.ballots > limit.ballots { return none }
  limit.ballots - counted
}

// Whether accepted reports that aren't on the map would add more than this to one of its counts.
fn Returns.has_unshown_rise_over(self, allowance: u32) -> Bool {
  if @total.accepted is some(latest) and not @has_revised_part(latest, latest.as_of) {
    if latest.counts().exceeds(Counts.of(@displaced_by(latest)), allowance) { return true }
  }

  total = @total_in_use else return false
  inside = @parts_of(total)
    .filter(part => not total.is_corrected_after(part.as_of) and not @is_settled(part.as_of))

  // If none is newer and they come to more, it's the total that's in doubt, and it has a hold.
  inside.any(part => part.as_of > total.as_of)
    and Counts.of(inside).exceeds(total.counts(), allowance)
}

// Whether figures on the map are known to be wrong, by reports that can't take their place yet.
pub fn Returns.is_outdated(self) -> Bool {
  // A total can't hide a correction that's later than it.
  claim every part, slot in @parts {
    if @total_in_use is some(total)
        and total.covers(part)
        and slot.accepted?.correction is some(own) {
      result or own.at <= total.as_of
    }
  }

  // Nor one that it doesn't carry, unless an editor has approved a total since.
  claim every part, slot in @parts {
    if @total_in_use is some(total)
        and total.covers(part)
        and slot.accepted?.correction is some(own) {
      result or total.reflects(own) or (@settled_as_of is some(settled) and own.at <= settled)
    }
  }

  // Nor can it hide a total that corrects it, or that an editor has approved in its place.
  claim if @total_in_use is some(total) and @total.accepted is some(latest) and latest != total {
    result or not (latest.corrects(total) or @total.approved_as_of == latest.as_of)
  }

  // No report on the map can hide a stale correction that no editor has overruled.
  claim every subject, stale in @stale_corrections.latest {
    result
      or stale.is_overruled
      or every report in @shown() { not stale_corrections.lacks(report, subject, stale.at) }
  }

  // Nor can the limit, nor a part of a total whose correction stands.
  claim result or not (@has_outdated_limit() or @shows_doubted_part(@total_in_use))

  if @lacks_stale_correction(@total_in_use) { return true }
  if @may_undo_total_correction(@total_in_use) { return true }
  if @total_in_use is some(total) {
    // Parts that have caught up would be on the map, unless they came to less than the total.
    if @has_revised_part(total, total.as_of) or @have_parts_caught_up(total) { return true }
    if @lacks_part_correction(total) { return true }
  }

  latest = @total.accepted else return false
  if @total_in_use is some(total) {
    if total == latest { return false }

    // If the two have the same time, an editor has chosen the latest.
    if latest.is_corrected_after(total.as_of) or latest.as_of == total.as_of { return true }
  } else if latest.is_sum_of(@parts_of(latest)) {
    return false
  }

  displaced = @displaced_by(latest)
  if @total.approved_as_of is some(approved) and displaced.any(shown => shown.as_of < approved) {
    return true
  }

  // A total only names its latest correction, but lower counts give away an earlier one.
  correction = latest.correction else return false
  earlier = displaced.filter(shown => shown.as_of <= latest.as_of)
  if Counts.of(earlier).exceeds(latest.counts()) { return true }

  // It doesn't say which part was corrected, so only the time can show that this is on the map.
  displaced.any(shown => shown.as_of < correction.at)
    and not displaced.any(shown => shown.correction?.at == correction.at)
}

// Takes in what a poll has brought. New holds get ids from `next_id`.
pub fn Returns.receive(edit self, reports: [Report], max_jump: MaxJump, edit next_id: Int) {
  // Only an editor can take back a total.
  claim is_no_older(@total.accepted, old @total.accepted)

  claim @follows_poll(old self, reports)

  // Rule 11 in NOTES.md: no poll forgets or overrules a stale correction.
  claim @stale_corrections.keeps((old self).stale_corrections)

  claim @is_at_rest() and @holds_doubted_total()

  // Whether an accepted report has corrected a count, or a total has given way to revised parts.
  spec var is_declared = false

  // In the order of their times, each total meets the parts as they were when it was added up.
  in_order = reports.sorted_by(report => (report.as_of, report.scope is :total(_)))
  for index, report in in_order {
    invariant every done in 0..index { @has_heard(in_order[done]) }
    invariant @accepts_only(reports, since: old self)
    invariant is_no_older(@total.accepted, old @total.accepted)
    invariant @follows(old self)
    invariant @keeps_bars_of(old self)
    invariant @stale_corrections.keeps((old self).stale_corrections)
    invariant is_declared or @keeps_floor_of(old self)

    spec may_lower = @may_lower(report)
    outcome = @offer(report, max_jump.of_scope(report.scope), next_id)
    spec is_declared = is_declared or (outcome is :accepted and may_lower)
    if outcome is :held(_) { next_id += 1 }
    if outcome is :accepted and report.scope is :total(_) {
      spec hid_revision = @hides_revision()
      @choose_total()
      spec is_declared = is_declared or (hid_revision and @total_in_use is none)
    }
  }

  @review_corrections()
  spec hid_revision = @hides_revision()
  @choose_total()
  spec is_declared = is_declared or (hid_revision and @total_in_use is none)
  @review_total_in_use(edit next_id)

  // Rule 3 in NOTES.md: otherwise the poll has lowered no count on the map.
  prove if (old self).is_at_rest() and not is_declared {
    every measure: Measure { @on_map(measure) >= (old self).on_map(measure) }
  }

  // These steps keep the proof quick.
  prove every report in reports { @has_heard(report) }
  prove @accepts_only(reports, since: old self)
  prove @follows(old self)
  prove @keeps_hold_of(old self)
  prove @keeps_bars_of(old self)
}

// A decision can put a total on the map that has to be held, with an id from `next_id`.
pub fn Returns.decide(edit self, id: Int, decision: Decision, edit next_id: Int) {
  // A total that's rejected on the map leaves it at once.
  claim if decision is :reject and (old @hold_in_use) is some(hold) and hold.id == id {
    succeeds and @total_in_use != hold.report
  }

  // Any total's rejection counts, and only approving one that's no older ends that.
  claim if succeeds and (old self).find_hold(id) is some(hold) {
    is_total = hold.report.scope is :total(_)
    (not is_total or decision is :approve or @counts_rejection(hold.report.as_of))
      and every date: Moment {
        if (old self).counts_rejection(date) {
          @counts_rejection(date)
            == not (is_total and decision is :approve and date <= hold.report.as_of)
        }
      }
  }

  claim if succeeds and (old self).find_hold(id) is some(hold) {
    @keeps_corrections_after(old self, hold.report, decision)
  }

  claim if succeeds { @is_at_rest() and @holds_doubted_total() }
  claim if succeeds { @follows_decision(old self, id, decision) } else { identical(self, old self) }

  decided = copy (@find_hold(id) else fail DecisionError.no_such_hold).report
  rejections = @rejections_after(decided, decision)
  replaced = @accepted_for(decided.scope)
  @carry_out(id, decision, edit next_id)

  spec carried_out = self
  @rejections = rejections
  if decision is :approve { @stale_corrections.overrule(decided, replaced) }
  @decide_corrections(decided, decision)
  prove @differs_only_in_doubts(carried_out)
}

// What a decision does to the holds, the accepted reports and the map.
fn Returns.carry_out(edit self, id: Int, decision: Decision, edit next_id: Int) {
  claim if decision is :reject and (old @hold_in_use) is some(hold) and hold.id == id {
    succeeds and @total_in_use != hold.report
  }

  claim if succeeds { @is_at_rest() and @holds_doubted_total() }
  claim if succeeds { @follows_decision(old self, id, decision) } else { identical(self, old self) }

  if @hold_in_use is some(hold) and hold.id == id {
    @decide_total_in_use(hold, decision)
  } else {
    found = copy (@find_hold(id) else fail DecisionError.no_such_hold)
    report = found.report
    match report.scope {
      :part(part) => @parts[part].decide(id, decision)
      :total(_) if decision is :reject => @reject_total(found)
      :total(_) => @total.decide(id, decision)
      :limit => @limit.decide(id, decision)
    }

    prove @follows(old self)

    // The editor has vouched for the figures on the map, by way of a later copy.
    if decision is :approve and @hold_in_use is some(hold) and hold.report.says_same_as(report) {
      @hold_in_use = none
    }
  }

  @choose_total()
  @review_total_in_use(edit next_id)
}

// Holds the total on the map if its parts give grounds, and ends the hold of one that has left it.
pub fn Returns.review_total_in_use(edit self, edit next_id: Int) {
  claim @keeps_hold_of(old self) and @keeps_bars_of(old self)
  claim @holds_doubted_total()

  // A hold needs grounds, or is an earlier one. Only an approval settles any grounds.
  claim if @hold_in_use is some(hold) {
    @has_grounds_against(hold.report)
      or (old @hold_in_use is some(earlier) and earlier.report.has_figures_of(hold.report))
  }

  claim @settled_as_of == old @settled_as_of or @settled_as_of == @total.approved_as_of
  claim identical(self, Returns {
    ..old self,
    hold_in_use: @hold_in_use,
    settled_as_of: @settled_as_of,
  })

  claim every measure: Measure {
    @floor(measure) == (old self).floor(measure) and @on_map(measure) == (old self).on_map(measure)
  }

  total = @total_in_use else {
    @hold_in_use = none
    return
  }

  if @total.approved_as_of is some(approved) and approved <= total.as_of {
    @settled_as_of = approved
  }

  // A hold outlasts its grounds: rejecting a precinct's typo doesn't take it out of the total.
  if @hold_in_use?.report == total { return }

  earlier = @hold_in_use.take()
  suspicion = review.of_shown_total(total, @parts_of(total), @held_dates_in(total), @settled_as_of)
  prove (suspicion is not none) == @has_grounds_against(total)

  // Nor does a later time take it out, so the same figures keep their hold and its id.
  if earlier is some(hold) and hold.report.says_same_as(total) {
    @hold_in_use = Hold { ..hold, report: total, suspicion: suspicion else hold.suspicion }
  } else if suspicion is some(reason) {
    @hold_in_use = Hold { id: next_id, report: total, suspicion: reason, since: total.as_of }
    next_id += 1
  }
}

pub fn Returns.accepted_for(self, scope: Scope) -> Report? {
  match scope {
    :part(part) => @parts.get(part)?.accepted
    :total(_) => @total.accepted
    :limit => @limit.accepted
  }
}

pub fn Returns.find_hold(self, id: Int) -> Hold? {
  if @hold_in_use is some(hold) and hold.id == id { return hold }
  for _, slot in @parts {
    if slot.find_hold(id) is some(hold) { return hold }
  }

  @total.find_hold(id) else @limit.find_hold(id)
}

pub fn Returns.is_held_on_map(self, id: Int) -> Bool { @hold_in_use?.id == id }

// The holds that no editor has decided on.
pub fn Returns.holds(self) -> List<Hold> {
  claim result.is_empty() == not @has_hold()

  var holds = @parts.filter_map((_, slot) => slot.held)
  if @hold_in_use is some(hold) { holds.push(hold) }
  if @total.held is some(hold) { holds.push(hold) }
  if @limit.held is some(hold) { holds.push(hold) }
  holds
}

// Every report that's on the map, or could come to be.
pub fn Returns.all_reports(self) -> List<Report> {
  var all = @total.all_reports() + @limit.all_reports()
  if @total_in_use is some(total) { all.push(total) }
  for _, slot in @parts { all += slot.all_reports() }
  all
}

fn Returns.offer(edit self, report: Report, max_jump: u32, id: Int) -> Outcome {
  claim if result is :accepted and report.scope is :part(part) {
    review.is_fair_step((old @parts).get(part)?.accepted, report, max_jump)
  }

  claim if result is :accepted and report.scope is :total(_) {
    (old self).is_fair_total(report, max_jump)
  }

  // Rule 10 in NOTES.md.
  claim if result is :accepted and report.scope is :total(_) and (old self).doubts(report.as_of) {
    (old self).is_borne_out(report) or (old self).shows_figures_of(report)
  }

  // Only an accepted total that's no older ends a rejection, and no report starts one.
  claim every date: Moment {
    @counts_rejection(date)
      == ((old self).counts_rejection(date)
        and not (result is :accepted and report.scope is :total(_) and date <= report.as_of))
  }

  // Rule 11: an accepted total's correction is remembered, and no report ends one without cause.
  claim if result is :accepted and report.scope is :total(_) { @remembers(report) }
  claim @keeps_corrections_of(old self)

  // Rule 18.
  claim if result is :accepted and report.scope is :total(_) and old @total.accepted is some(last) {
    every part: Part {
      if last.covers(part) { report.covers(part) }
    }
  }

  claim @stale_corrections.keeps((old self).stale_corrections)
  claim @keeps_floor_of(old self) or (result is :accepted and (old self).may_lower(report))

  // Nothing else changes on the map than a precinct or batch outside the total, by its own step.
  claim every measure: Measure {
    @on_map(measure) - (old self).on_map(measure)
      == if result is :accepted { (old self).step_on_map(report, measure) } else { 0 }
  }

  claim @keeps_bars_of(old self)
  claim is_no_older(@total.accepted, old @total.accepted)
  claim @has_heard(report) and @accepts_only([report], since: old self)
  claim every earlier: Report {
    if (old self).has_heard(earlier) { @has_heard(earlier) }
  }

  rejections = @rejection_dates()
  outcome = match report.scope {
    :part(part) => {
      edit slot = @parts.get_or_insert(part, Slot.new())
      slot.offer(report, review.of_part(report, slot.accepted, max_jump), id)
    }
    :total(_) => @total.offer(report, review.of_total(report, @context_of(report), max_jump), id)
    :limit => @limit.offer(report, review.of_limit(report, @limit.accepted, max_jump), id)
  }

  prove if report.scope is :part(part) { differs_by_part(old @parts, @parts, part) }
  prove every measure: Measure {
    if not (outcome is :accepted and (old self).may_lower(report)) {
      @floor(measure) >= (old self).floor(measure)
    }
  } by {
    match report.scope {
      :part(part) => floor_after_part(old self, self, part, measure)
      :total(_) if outcome is :accepted => floor_after_total(old self, self, report, measure)
      else => floor_after_nothing(old self, self, measure)
    }
  }

  @note_outcome(report, outcome, rejections)
  outcome
}

// Keeps track of the doubts that outlast a report. `rejections` are those that counted before it.
fn Returns.note_outcome(edit self, report: Report, outcome: Outcome, rejections: [Moment]) {
  proved require outcome is not :accepted or identical(@accepted_for(report.scope), report)
  claim @differs_only_in_doubts(old self) and @keeps_corrections_of(old self)
  claim if outcome is :accepted and report.scope is :total(_) { @remembers(report) }
  claim @stale_corrections.keeps((old self).stale_corrections)
  claim every date: Moment {
    @counts_rejection(date)
      == (rejections.has(date)
        and not (outcome is :accepted and report.scope is :total(_) and date <= report.as_of))
  }

  is_new_total = outcome is :accepted and report.scope is :total(_)
  @rejections = rejections.filter(date => not (is_new_total and date <= report.as_of))

  slot = match report.scope {
    :part(part) => @parts.get(part) else return
    :total(_) => @total
    :limit => @limit
  }

  // Rejected figures are ignored, along with their correction.
  is_stale = slot.is_stale(report) and not slot.has_rejected(report)
  if is_stale and slot.accepted is some(accepted) { @stale_corrections.note(report, accepted) }
  if outcome is :accepted or (is_stale and report.scope is :total(_)) { @note_correction(report) }
}

fn Returns.decide_total_in_use(edit self, hold: Hold, decision: Decision) {
  proved require hold.report.scope is :total(_)

  @hold_in_use = none
  @total.reconsider(hold, decision)
  match decision {
    :approve => @settled_as_of = hold.report.as_of
    :reject => @total_in_use = none
  }
}

// An earlier copy of it may have been accepted, and may be on the map.
fn Returns.reject_total(edit self, hold: Hold) {
  proved require hold.report.scope is :total(_)
  claim @bars(hold.report) and @keeps_bars_of(old self)
  claim identical(self, Returns { ..old self, total: @total, total_in_use: @total_in_use })

  @total.reconsider(hold, :reject)
  if @total_in_use is some(total) and total.says_same_as(hold.report) { @total_in_use = none }
}

fn Returns.context_of(self, total: Report) -> review.Context {
  review.Context {
    previous: @total.accepted,
    displaced: @displaced_by(total),
    parts: @parts_of(total),
    has_revised_part: @total.accepted is some(last) and @has_revised_part(total, last.as_of),
    has_doubted_part: @may_have_suspect(total) or @parts.any((part, slot) => {
      total.covers(part) and slot.is_doubted_at(total.as_of, settled: @total.approved_as_of)
    }),
    follows_doubted: @follows_doubted(total),
    drops_shown_part: @drops_shown_part(total),
  }
}

// The total on the map needn't be the last that was accepted, which may be waiting or rejected.
fn Returns.drops_shown_part(self, total: Report) -> Bool {
  shown = @total_in_use else return false

  // Once an editor has approved a total since, it's the latest that says which parts to keep.
  is_approved_since = @total.approved_as_of is some(approved) and approved >= shown.as_of
  if is_approved_since and @total.accepted is not none { return false }
  not total.includes_all_of(shown)
}

// Whether a new total may have the mistake of one that's held on the map or was rejected.
fn Returns.follows_doubted(self, total: Report) -> Bool {
  claim result == (@doubts(total.as_of) and not @shows_figures_of(total))

  if @total_in_use is some(shown) {
    if shown.says_same_as(total) { return false }

    // Until the poll ends, the hold may be that of a total which has left the map.
    is_held = @hold_in_use is some(hold) and hold.report.says_same_as(shown)
    if is_held and shown.as_of <= total.as_of { return true }
  }

  @rejection_dates().any(date => date <= total.as_of)
}

// The dates of the rejections that count. For a desk that an earlier release saved, they're taken
// from when each rejected total was first held, since repeats have moved its own date.
fn Returns.rejection_dates(self) -> List<Moment> {
  if @rejections is some(dates) { return dates }
  @total.rejected.map(hold => hold.since).filter(date => {
    not (@total.accepted is some(latest) and latest.as_of > date)
      and not (@total.approved_as_of is some(approved) and approved >= date)
  })
}

fn Returns.rejections_after(self, decided: Report, decision: Decision) -> List<Moment> {
  claim decided.scope is not :total(_) or decision is :approve or result.has(decided.as_of)
  claim every date: Moment {
    if @counts_rejection(date) {
      result.has(date)
        == not (decided.scope is :total(_) and decision is :approve and date <= decided.as_of)
    }
  }

  var dates = @rejection_dates()
  if decided.scope is not :total(_) { return dates }
  if decision is :approve { return dates.filter(date => date > decided.as_of) }

  // Any accepted copy is rejected with it.
  for each in [@total.accepted, @total_in_use] {
    if each is some(total) and total.says_same_as(decided) { dates.push(total.as_of) }
  }

  dates + [decided.as_of]
}

// Whether a new total may have a part's suspect figures, even if that part has been mended since.
fn Returns.may_have_suspect(self, total: Report) -> Bool {
  // A copy of the total that's held on the map takes over its hold instead.
  if @hold_in_use is some(hold) and hold.report.says_same_as(total) { return false }

  // If it's no lower than the total on the map, or a held one, it may have whatever that has.
  counts = total.counts()
  var moments: List<Moment> = [total.as_of]
  if @total_in_use is some(shown) and not shown.counts().exceeds(counts) {
    moments.extend([@hold_in_use?.since else shown.as_of, shown.as_of])
  }

  if @total.held is some(hold) and not hold.report.counts().exceeds(counts) {
    // Rejecting the total that the held one built on doesn't clear it.
    for earlier in [hold] + @total.rejected {
      if not earlier.report.counts().exceeds(counts) {
        moments.extend([earlier.since, earlier.report.as_of])
      }
    }
  }

  dates = moments.flat_map(moment => @suspect_dates_in(total, moment, with_corrected: true))
  dates.any(date => not (@total.approved_as_of is some(approved) and date <= approved))
}

fn Returns.suspect_dates_in(
  self,
  total: Report,
  moment: Moment,
  with_corrected: Bool,
) -> List<Moment> {
  var dates = List<Moment>()
  for part, slot in @parts {
    if total.covers(part) { dates += slot.suspects.dates_at(moment, with_corrected) }
  }

  dates
}

// The map moves to the latest total unless that would displace something newer, and from a total to
// its parts once they can stand in for it. Parts are preferred since they can change one by one.
fn Returns.choose_total(edit self) {
  // A total never takes the place of anything newer on the map.
  claim if @total_in_use is some(total) and not identical(@total_in_use, old @total_in_use) {
    every shown in (old self).shown() {
      shown.as_of <= total.as_of or (shown.scope is :part(part) and not total.covers(part))
    }
  }

  claim @keeps_bars_of(old self)
  claim identical(self, Returns { ..old self, total_in_use: @total_in_use })
  claim @keeps_floor_of(old self) or ((old self).hides_revision() and @total_in_use is none)
  claim @is_at_rest()

  if @total.accepted is some(latest) {
    if @displaced_by(latest).all(shown => shown.as_of <= latest.as_of) { @total_in_use = latest }
  }

  spec due = @total_in_use
  if @total_in_use is some(total) and @can_parts_replace(total) { @total_in_use = none }

  prove every measure: Measure {
    @floor(measure) == @on_map(measure)
      and (((old self).hides_revision() and @total_in_use is none)
        or @on_map(measure) >= (old self).floor(measure))
  } by {
    floor_after_choice(old self, self, due, measure)
  }
}

fn Returns.can_parts_replace(self, total: Report) -> Bool {
  // They say the same as the total, or else none is older and they're no lower unless revised.
  claim if result { @is_borne_out(total) or @is_overtaken(total) }
  claim if @is_overtaken(total) { result }

  parts = @parts_of(total)
  if total.is_sum_of(parts) { return true }
  if not @have_parts_caught_up(total) { return false }
  not total.counts().exceeds(Counts.of(parts)) or @has_revised_part(total, total.as_of)
}

// Whether each part in the total has its own report, and none of those is older than the total.
fn Returns.have_parts_caught_up(self, total: Report) -> Bool {
  claim result == @has_caught_up_with(total)

  total.parts()
    .all(part => @accepted_for(:part(part)) is some(report) and report.as_of >= total.as_of)
}

fn Returns.has_revised_part(self, total: Report, after: Moment) -> Bool {
  claim result == @is_revised(total, after)

  @parts.any((part, slot) => total.covers(part) and slot.is_revised_after(after))
}

// Whether the total on the map doesn't carry a part's correction that no editor has settled.
fn Returns.lacks_part_correction(self, total: Report) -> Bool {
  @parts.any((part, slot) => {
    correction = slot.accepted?.correction else return false
    total.covers(part) and not total.reflects(correction) and not @is_settled(correction.at)
  })
}

// Whether the limit, this total or a part outside it lacks a stale correction that no editor has
// overruled.
fn Returns.lacks_stale_correction(self, total: Report?) -> Bool {
  if @stale_corrections.of_limit is some(stale) and @limit.accepted is some(limit) {
    if not stale.is_overruled and not limit.carries(stale.at) { return true }
  }

  @stale_corrections.latest.any((subject, stale) => {
    shown = if subject is some(part) and not (total is some(sum) and sum.covers(part)) {
      @accepted_for(:part(part))
    } else {
      total
    }

    not stale.is_overruled
      and shown is some(report)
      and stale_corrections.lacks(report, subject, stale.at)
  })
}

fn Returns.is_settled(self, moment: Moment) -> Bool {
  @settled_as_of is some(settled) and moment <= settled
}

// The reports that would leave the map if this total were used.
fn Returns.displaced_by(self, total: Report) -> List<Report> {
  claim every measure: Measure {
    amount_in(result, measure) == @amount_displaced(total, measure)
  }

  claim (any shown in result { shown.as_of > total.as_of }) == @has_to_wait(total)
  claim (any shown in result { total.corrects(shown) }) == @is_corrected_by(total)

  var displaced = List<Report>()
  if @total_in_use is some(earlier) { displaced.push(earlier) }
  for part, slot in @parts {
    if slot.accepted is some(report) and total.covers(part) and not @is_in_total(part) {
      displaced.push(report)
    }
  }

  displaced
}

// The accepted reports of the parts that the total includes.
pub fn Returns.parts_of(self, total: Report) -> List<Report> {
  claim every measure: Measure {
    amount_in(result, measure) == amount_inside(total, @parts, measure)
  }

  claim every report: Report {
    result.has(report)
      == any part, slot in @parts { total.covers(part) and slot.accepted == report }
  }

  @parts.filter_map((part, slot) => if total.covers(part) { slot.accepted } else { none })
}

// A hold stands for a run of reports, so it has the date of the first as well as the latest.
fn Returns.held_dates_in(self, total: Report) -> List<Moment> {
  claim every date: Moment {
    result.has(date)
      == (@suspect_dates_in(total, total.as_of, with_corrected: false).has(date)
        or any part, slot in @parts {
          total.covers(part)
            and slot.held is some(hold)
            and (hold.since == date or hold.report.as_of == date)
        })
  }

  // Figures that were corrected before an editor saw them only leave the total outdated.
  var dates = @suspect_dates_in(total, total.as_of, with_corrected: false)
  for part, slot in @parts {
    if slot.held is some(hold) and total.covers(part) {
      dates.extend([hold.since, hold.report.as_of])
    }
  }

  dates
}

fn Returns.is_in_total(self, part: Part) -> Bool {
  @total_in_use is some(total) and total.covers(part)
}

// All that's known of one contest in one county. This file has the data and the ways to look things
// up in it, and each file in county/ has one job.
//
// Here "on the map" means on the map as it would be with no totals set aside. What's written to
// map.json is "shown", and comes from a View. The two differ only while totals are set aside.
part county/polls, county/decisions, county/total_holds, county/corrections, county/choice
part county/uncounted, county/outdated, county/view, county/rules, county/lemmas, old_desks/county

import bytes { Bytes }
import ./election { MaxJump }
import ./reports { Counts, Measure, Part, Report, Scope, amount_in }
import ./review
import ./slot { Decision, DecisionError, Hold, Outcome, Slot }
import ./stale_corrections { StaleCorrections }
import ./total_corrections { TotalCorrections }

pub type Returns {
  parts: Map<Part, Slot> = Map(),
  total: Slot = Slot.new(),
  pub readonly limit: Slot = Slot.new(),

  // The total on the map. It may be older than the latest, if that would displace a newer part.
  total_on_map: Report? = none,

  // Its own hold, which is apart from the slot's so that a newer total can be held beside it.
  hold_on_map: Hold? = none,

  // The time of the last approved total that's no later than it. Reports up to then are settled.
  settled_as_of: Moment? = none,

  // The dates that totals had when they were rejected, until one that's no older is accepted or
  // approved.
  rejections: List<Moment> = [],

  pub readonly stale_corrections: StaleCorrections = StaleCorrections.new(),
  pub readonly total_corrections: TotalCorrections = TotalCorrections.new(),
}
  claim every part, slot in @parts { slot.is_only_for(part) }
  claim @total.is_only_for_totals() and @limit.is_only_for_limits()
  claim if @total_on_map is some(total) {
    total.scope is :total(_) and @total.newest_accepted() is some(newest) and total.as_of <= newest
  }

  claim if @hold_on_map is some(hold) { hold.report.scope is :total(_) }
  claim every method { @follows(old self) }

pub Returns is Bytes {
  is_saved = true
  version = 2
  fn upgrade(take old: ReturnsV1) -> Returns { old.upgraded() }
}

pub fn Returns.new() -> Returns {
  claim result.is_at_rest()

  Returns {}
}

pub fn Returns.accepted_for(self, scope: Scope) -> Report? {
  match scope {
    :part(part) => @parts.get(part)?.accepted
    :total(_) => @total.accepted
    :limit => @limit.accepted
  }
}

pub fn Returns.find_hold(self, id: Int) -> Hold? {
  if @hold_on_map is some(hold) and hold.id == id { return hold }
  for _, slot in @parts {
    if slot.find_hold(id) is some(hold) { return hold }
  }

  @total.find_hold(id) else @limit.find_hold(id)
}

pub fn Returns.is_held_on_map(self, id: Int) -> Bool { @hold_on_map?.id == id }

// The holds that no editor has decided on.
pub fn Returns.holds(self) -> List<Hold> {
  claim result.is_empty() == not @has_hold()

  var holds = @parts.filter_map((_, slot) => slot.held)
  if @hold_on_map is some(hold) { holds.push(hold) }
  if @total.held is some(hold) { holds.push(hold) }
  if @limit.held is some(hold) { holds.push(hold) }
  holds
}

// Every report that's on the map, or could come to be.
pub fn Returns.all_reports(self) -> List<Report> {
  var all = @total.all_reports() + @limit.all_reports()
  if @total_on_map is some(total) { all.push(total) }
  for _, slot in @parts { all += slot.all_reports() }
  all
}

fn Returns.has_revised_part(self, total: Report, after: Moment) -> Bool {
  claim result == @is_revised(total, after)

  @parts.any((part, slot) => total.covers(part) and slot.is_revised_after(after))
}

fn Returns.is_settled(self, moment: Moment) -> Bool {
  @settled_as_of is some(settled) and moment <= settled
}

fn Returns.accepted_parts(self) -> List<Report> { @parts.filter_map((_, slot) => slot.accepted) }

// The accepted reports of the parts that the total includes.
pub fn Returns.parts_of(self, total: Report) -> List<Report> {
  claim every measure: Measure {
    amount_in(result, measure) == amount_inside(total, @parts, measure)
  }

  claim every report: Report {
    result.has(report)
      == any part, slot in @parts { total.covers(part) and slot.accepted == report }
  }

  @parts.filter_map((part, slot) => if total.covers(part) { slot.accepted } else { none })
}

fn Returns.is_in_total(self, part: Part) -> Bool {
  @total_on_map is some(total) and total.covers(part)
}

// Decides whether a report has to wait for an editor.
import bytes { Bytes }
import ./reports { Counts, Measure, Part, Report, amount_in }

pub table Suspicion     | explanation: Str {
  jump                  | "it adds more than one report may"
  drop                  | "it lowers a count, with no new correction"
  conflict              | "it differs from a report with the same time"
  lacks_correction      | "it doesn't carry the latest correction, so it may be an old copy"
  loses_part            | "it leaves out a precinct or batch that the last total included"
  suspect_part          | "it includes a precinct or batch whose report is or was in doubt"
  limit_drop            | "it lowers the limit by more than one report may"
  on_map_over_held_part | "it is on the map now, but a precinct or batch in it was held"
  on_map_below_parts    | "it is on the map now, but its precincts and batches come to more"
  follows_doubted       | "it follows a doubted total"
  rejected_limit        | "it was rejected before, but it raises the limit and has a later time"
}

// These are the names that they're saved under.
pub Suspicion is Bytes {
  suspect_part as "doubted_part"
  on_map_over_held_part as "shown_over_held_part"
  on_map_below_parts as "shown_below_parts"
}

// No count falls without a new correction, and none jumps.
pub spec fn is_fair_step(previous: Report?, report: Report, max_jump: u32) -> Bool {
  before = previous else return every measure: Measure { report.amount(measure) <= max_jump }
  every measure: Measure {
    (report.corrects(before) or report.amount(measure) >= before.amount(measure))
      and report.amount(measure) <= before.amount(measure) + max_jump
  }
}

// `previous` is the last report that was accepted for the same precinct or batch.
pub fn of_part(report: Report, previous: Report?, max_jump: u32) -> Suspicion? {
  claim if result is none { is_fair_step(previous, report, max_jump) }

  // A fair step is only held for its time, or if it may be an old copy.
  claim if is_fair_step(previous, report, max_jump) { result is not some(:jump | :drop) }
  claim if previous?.as_of == report.as_of { result is not none }

  counts = report.counts()
  before = previous else return jump_from(Counts.of([]), counts, max_jump)
  if before.as_of == report.as_of { return :conflict }
  if before.correction is some(correction) and not report.carries(correction.at) {
    return :lacks_correction
  }

  if is_undeclared_drop(before, report) { return :drop }
  jump_from(before.counts(), counts, max_jump)
}

// What's already known of the parts that a total includes.
pub data Context {
  previous: Report?,        // the last total that was accepted
  displaced: List<Report>,  // the reports on the map that it would take the place of
  parts: List<Report>,      // the parts' own accepted reports
  has_revised_part: Bool,   // one was corrected or approved since the last total
  has_suspect_part: Bool,   // one has a report that's held, rejected or suspect
  follows_doubted: Bool,    // a total that's no later is held on the map, or its rejection counts
  drops_part_on_map: Bool,  // it leaves out one that the total on the map has to keep
}

pub fn of_total(total: Report, context: Context, max_jump: u32) -> Suspicion? {
  claim (result is some(:follows_doubted))
    == (context.follows_doubted and not total.is_sum_of(context.parts))

  // Nothing excuses leaving out a part of the last total.
  claim if result is none and context.previous is some(before) {
    every part: Part {
      if before.covers(part) { total.covers(part) }
    }
  }

  // Unless its parts bear it out, it has no suspect part, and no count in it jumps.
  claim if result is none and not total.is_sum_of(context.parts) {
    not context.has_suspect_part and every measure: Measure {
      total.amount(measure) <= amount_in(context.displaced, measure) + max_jump
        or (context.previous is some(before)
          and not context.has_revised_part
          and total.amount(measure) <= before.amount(measure) + max_jump)
    }
  }

  // Unless revised parts bear it out, a count falls only by a correction.
  claim if result is none and not (total.is_sum_of(context.parts) and context.has_revised_part) {
    is_no_drop(total, context)
  }

  // The parts have been reviewed already, so they can vouch for a total that matches them.
  is_borne_out = total.is_sum_of(context.parts)
  if context.follows_doubted and not is_borne_out { return :follows_doubted }
  if context.previous is some(before) {
    if before.as_of == total.as_of { return :conflict }
    if not total.includes_all_of(before) { return :loses_part }
    if before.correction is some(correction) and not total.carries(correction.at) {
      is_in_parts = context.parts.any(part => part.carries(correction.at))
      if not (is_borne_out and is_in_parts) { return :lacks_correction }
    }
  }

  if context.drops_part_on_map { return :loses_part }
  if is_borne_out and context.has_revised_part { return none }
  if lowers_count(total, context) { return :drop }
  if is_borne_out { return none }
  if context.has_suspect_part { return :suspect_part }
  if lacks_new_part_correction(total, context) { return :lacks_correction }

  // A total that's waiting has been reviewed, so this one may build on it, unless it's overruled.
  counts = total.counts()
  if context.previous is some(before) and not context.has_revised_part {
    if not counts.exceeds(before.counts(), max_jump) { return none }
  }

  jump_from(Counts.of(context.displaced), counts, max_jump)
}

// No count is below the last total's, or that of the reports that it can displace, unless it
// corrects them.
pub spec fn is_no_drop(total: Report, context: Context) -> Bool {
  is_exempt = any report in context.displaced {
    report.as_of > total.as_of or total.corrects(report)
  }

  every measure: Measure {
    (is_exempt or total.amount(measure) >= amount_in(context.displaced, measure))
      and if context.previous is some(before) {
        total.corrects(before) or total.amount(measure) >= before.amount(measure)
      } else {
        true
      }
  }
}

// Reviews a total that's on the map already, since its parts' reports may arrive after it. `parts`
// has those that are accepted, and `held_dates` the dates of those that are held or suspect.
// Reports up to `settled` don't count.
pub fn of_total_on_map(
  total: Report,
  parts: [Report],
  held_dates: [Moment],
  settled: Moment?,
) -> Suspicion? {
  claim (result is not none)
    == (come_to_more(parts, total, settled)
      or any date in held_dates { bears_on(total, date, settled) })

  if held_dates.any(date => is_between(date, after: settled, up_to: total.as_of)) {
    return :on_map_over_held_part
  }

  // A count may rightly have been higher after the total's time, or before its correction.
  floor = parts.filter(part => {
    is_between(part.as_of, after: settled, up_to: total.as_of)
      and not total.is_corrected_after(part.as_of)
  })

  if Counts.of(floor).exceeds(total.counts()) { :on_map_below_parts } else { none }
}

// Whether a report of this date can be grounds for holding the total.
pub spec fn bears_on(total: Report, date: Moment, settled: Moment?) -> Bool {
  date <= total.as_of and if settled is some(approved) { date > approved } else { true }
}

pub spec fn come_to_more(parts: [Report], total: Report, settled: Moment?) -> Bool {
  counted = parts.filter(part => bears_on(total, part.as_of, settled) and not total.corrects(part))
  any measure: Measure { amount_in(counted, measure) > total.amount(measure) }
}

// A limit that rises can only delay a call. One that falls too far can make a wrong one.
pub fn of_limit(limit: Report, previous: Report?, max_jump: u32) -> Suspicion? {
  claim (result is none)
    == if previous is some(before) {
      before.as_of != limit.as_of
        and limit.ballots + max_jump >= before.ballots
        and if before.correction is some(last) {
          limit.correction is some(own) and own.at >= last.at
        } else {
          true
        }
    } else {
      true
    }

  before = try previous
  if before.as_of == limit.as_of { return :conflict }
  if before.correction is some(correction) and not limit.carries(correction.at) {
    return :lacks_correction
  }

  if Int(before.ballots) - limit.ballots > max_jump { :limit_drop } else { none }
}

fn is_between(date: Moment, after: Moment?, up_to: Moment) -> Bool {
  date <= up_to and not (after is some(start) and date <= start)
}

fn lowers_count(total: Report, context: Context) -> Bool {
  claim result or is_no_drop(total, context)

  if context.previous is some(before) and is_undeclared_drop(before, total) { return true }

  // A count may rightly have been higher after the total's time, or before its correction.
  floor = context.displaced.filter(report => {
    report.as_of <= total.as_of and not total.is_corrected_after(report.as_of)
  })

  Counts.of(floor).exceeds(total.counts())
}

// Whether the total lacks a correction that one of its parts has had since the last total.
fn lacks_new_part_correction(total: Report, context: Context) -> Bool {
  context.parts.any(part => {
    correction = part.correction else return false
    if context.previous is some(before) and correction.at <= before.as_of { return false }
    correction.at <= total.as_of and not total.carries(correction.at)
  })
}

fn is_undeclared_drop(before: Report, after: Report) -> Bool {
  before.counts().exceeds(after.counts()) and not after.is_corrected_after(before.as_of)
}

fn jump_from(before: Counts, after: Counts, max_jump: u32) -> Suspicion? {
  if after.exceeds(before, max_jump) { :jump } else { none }
}

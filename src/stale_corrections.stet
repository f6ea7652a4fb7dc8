// Corrections that came in stale reports. Those stay off the map, but they show that a newer report
// without the correction may be an old copy.
part old_desks/stale_corrections

import bytes { Bytes }
import ./reports { Part, Report, Scope }

// The latest for each subject. Whatever carries or overrules that one does the same for those
// before it.
pub type StaleCorrections { pub readonly latest: Map<Subject, StaleCorrection> = Map() }

pub StaleCorrections is Bytes {
  is_saved = true
  version = 2
  fn upgrade(take old: StaleCorrectionsV1) -> StaleCorrections { old.upgraded() }
}

// What was corrected. All of a county's totals count as one, whichever parts they include.
pub type Subject = part(Part) | total | limit

// One that's overruled is kept, or the next copy of its report would bring it back.
pub data StaleCorrection { at: Moment, is_overruled: Bool = false }

pub fn StaleCorrections.new() -> StaleCorrections { StaleCorrections {} }

// Whether each that no editor had overruled still stands, or a later one has taken its place.
pub spec fn StaleCorrections.keeps(self, earlier: StaleCorrections) -> Bool {
  every subject, before in earlier.latest {
    before.is_overruled
      or (@latest.get(subject) is some(now) and now.at >= before.at and not now.is_overruled)
  }
}

// Whether the report includes what was corrected, and has no correction that's as late.
pub fn lacks(report: Report, subject: Subject, at: Moment) -> Bool {
  is_affected = match subject {
    :part(part) => report.covers(part)
    :total => report.scope is :total(_)
    :limit => report.scope is :limit
  }

  is_affected and not report.carries(at)
}

// Remembers the report's correction if it's stale, and the accepted one lacks that and differs.
pub fn StaleCorrections.note(edit self, report: Report, accepted: Report) {
  claim @keeps(old self)

  correction = report.correction else return
  if report.as_of >= accepted.as_of or accepted.carries(correction.at) { return }
  if not report.counts().equals(accepted.counts()) { @remember(report, correction.at) }
}

// `replaced` was accepted until now. A server may go on sending it, so its correction counts too.
pub fn StaleCorrections.overrule(edit self, approved: Report, replaced: Report?) {
  if replaced is some(earlier) and earlier.correction is some(correction) {
    if approved.overrules(correction.at) { @remember(earlier, correction.at) }
  }

  for subject, edit stale in @latest {
    if lacks(approved, subject, stale.at) and approved.overrules(stale.at) {
      stale.is_overruled = true
    }
  }
}

fn StaleCorrections.remember(edit self, report: Report, at: Moment) {
  subject = subject_of(report.scope)
  if @latest.get(subject) is some(known) and known.at >= at { return }
  @latest[subject] = StaleCorrection { at }
}

fn subject_of(scope: Scope) -> Subject {
  match scope {
    :part(part) => :part(part)
    :total(_) => :total
    :limit => :limit
  }
}

// Corrections that came in stale reports. Those stay off the map, but they show that a newer report
// without the correction may be an old copy.
import bytes { Bytes }
import ./reports { Part, Report }

// The latest for each precinct or batch, under none for a total, and for the limit. Whatever
// carries or overrules that one does the same for those before it.
pub type StaleCorrections {
  pub readonly latest: Map<Part?, StaleCorrection> = Map(),
  pub readonly of_limit: StaleCorrection? = none,
}

pub StaleCorrections is Bytes

// One that's overruled is kept, or the next copy of its report would bring it back.
pub data StaleCorrection { at: Moment, is_overruled: Bool = false }

pub fn StaleCorrections.new() -> StaleCorrections { StaleCorrections {} }

// Whether each that no editor had overruled still stands, or a later one has taken its place.
pub spec fn StaleCorrections.keeps(self, earlier: StaleCorrections) -> Bool {
  (every subject, before in earlier.latest { is_kept(before, @latest.get(subject)) })
    and if earlier.of_limit is some(before) { is_kept(before, @of_limit) } else { true }
}

spec fn is_kept(before: StaleCorrection, after: StaleCorrection?) -> Bool {
  before.is_overruled or (after is some(now) and now.at >= before.at and not now.is_overruled)
}

// Whether the report includes what was corrected, and has no correction that's as late.
pub fn lacks(report: Report, subject: Part?, at: Moment) -> Bool {
  is_affected = if subject is some(part) { report.covers(part) } else { report.scope is :total(_) }
  is_affected and not report.carries(at)
}

// Remembers the report's correction if it's stale, and the accepted one lacks that and differs.
pub fn StaleCorrections.note(edit self, report: Report, accepted: Report) {
  claim @keeps(old self)

  correction = report.correction else return
  if report.as_of >= accepted.as_of or accepted.reflects(correction) { return }
  if not report.counts().equals(accepted.counts()) { @remember(report, correction.at) }
}

// `replaced` was accepted until now. A server may go on sending it, so its correction counts too.
pub fn StaleCorrections.overrule(edit self, approved: Report, replaced: Report?) {
  if replaced is some(earlier) and earlier.correction is some(correction) {
    if approved.overrules(correction.at) { @remember(earlier, correction.at) }
  }

  for subject, edit stale in @latest {
    if lacks(approved, subject, stale.at) and approved.overrules(stale.at) {
      stale.is_overruled = true
    }
  }

  if approved.scope is :limit and edit @of_limit is some(stale) and approved.overrules(stale.at) {
    stale.is_overruled = true
  }
}

fn StaleCorrections.remember(edit self, report: Report, at: Moment) {
  match report.scope {
    :part(own) => @latest[own] = later(@latest.get(own), at)
    :total(_) => @latest[none] = later(@latest.get(none), at)
    :limit => @of_limit = later(@of_limit, at)
  }
}

fn later(known: StaleCorrection?, at: Moment) -> StaleCorrection {
  if known is some(stale) and stale.at >= at { stale } else { StaleCorrection { at } }
}

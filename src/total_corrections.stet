// Corrections that came in totals. A total doesn't say which of its precincts and batches was
// corrected, so any of their own reports may still have the wrong figures.
import bytes { Bytes }
import ./reports { Report }

// A correction is known by its time. A later one doesn't stand for it, since that may be to another
// precinct.
pub type TotalCorrections {
  pub readonly standing: Map<Moment, Report> = Map(),  // each with the first total that brought it
  pub readonly ended: Set<Moment> = Set(),             // so that no later total brings one back
}

pub TotalCorrections is Bytes

pub fn TotalCorrections.new() -> TotalCorrections { TotalCorrections {} }

pub fn TotalCorrections.remember(edit self, total: Report) {
  at = total.correction?.at else return
  if not @ended.has(at) and not @standing.has(at) { @standing[at] = total }
}

pub fn TotalCorrections.end(edit self, at: Moment) {
  _ = @standing.swap_remove(at)
  @ended.add(at)
}

pub fn TotalCorrections.end_where(edit self, has_ended: fn(Moment, Report) -> Bool) {
  ending = @standing.filter((at, first) => has_ended(at, first))
  @standing.retain((at, _) => not ending.has(at))
  @ended.extend(ending.keys())
}

// Another total can still bring a correction that's forgotten.
pub fn TotalCorrections.forget(edit self, rejected: Report) {
  @standing.retain((_, first) => not first.says_same_as(rejected))
}

// Brings the stale corrections up to date, if an earlier release saved them.
part of stale_corrections

data StaleCorrectionsV1 {
  latest: Map<Part?, StaleCorrection> = Map(),  // a total's is under none
  of_limit: StaleCorrection? = none,
}

pub StaleCorrectionsV1 is Bytes

fn StaleCorrectionsV1.upgraded(self) -> StaleCorrections {
  var latest = Map<Subject, StaleCorrection>()
  for name, stale in @latest {
    subject: Subject = if name is some(part) { :part(part) } else { :total }
    latest[subject] = stale
  }

  if @of_limit is some(stale) { latest[:limit] = stale }
  StaleCorrections { latest }
}

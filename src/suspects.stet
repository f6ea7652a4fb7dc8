// A precinct's or a batch's figures that didn't pass review or that an editor overruled, and that
// no accepted report has borne out. They outlast any hold, since a lagging total may still have
// them.
import bytes { Bytes }
import ./reports { Report }

pub type Suspects { list: List<Suspect> = [] }
pub Suspects is Bytes

data Suspect {
  report: Report,              // the latest with these figures
  since: Moment,               // the time of the first
  until: Moment? = none,       // that of the accepted report that took their place
  is_corrected: Bool = false,  // whether that one declared a correction
}

pub fn Suspects.new() -> Suspects { Suspects {} }

pub fn Suspects.add(edit self, report: Report) {
  if edit @list.first_where(each => each.until is none and each.report.says_same_as(report))
      is some(same) {
    same.since = min(same.since, report.as_of)
    if report.as_of > same.report.as_of { same.report = report }
  } else {
    @list.push(Suspect { report, since: report.as_of })
  }
}

// An accepted report bears out the earlier figures that are no higher, and ends the others' time.
pub fn Suspects.weigh_against(edit self, accepted: Report) {
  @list.retain(each => {
    each.until is not none
      or each.report.as_of > accepted.as_of
      or each.report.counts().exceeds(accepted.counts())
  })

  for edit each in @list {
    if each.until is none and each.report.as_of < accepted.as_of {
      each.until = accepted.as_of
      each.is_corrected = accepted.is_corrected_after(each.report.as_of)
    }
  }
}

// The first and last dates of the figures that a total of this time may have.
pub fn Suspects.dates_at(self, moment: Moment, with_corrected: Bool) -> List<Moment> {
  var dates = List<Moment>()
  for each in @list {
    if each.is_corrected and not with_corrected { continue }
    has_ended = each.until is some(end) and end <= moment
    if each.since <= moment and not has_ended { dates.extend([each.since, each.report.as_of]) }
  }

  dates
}

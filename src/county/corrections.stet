// Keeps track of which totals' corrections stand. While one does, outdated.stet gives a caution on
// that total's precincts and batches.
part of county

// Takes in the correction of a part that has just been accepted, or of an accepted or stale total.
// A later report in the same poll may replace what ends a correction, so this can't wait.
fn Returns.note_correction(edit self, report: Report) {
  proved require if report.scope is :part(part) {
    identical(@parts.get(part)?.accepted, report)
  } else {
    true
  }

  claim @differs_only_in_total_corrections(old self) and @keeps_corrections_of(old self)
  claim report.scope is not :total(_) or @remembers(report)
  claim every total: Report {
    if (old self).remembers(total) { @remembers(total) }
  }

  at = report.correction?.at else return
  if report.scope is :total(_) { @total_corrections.remember(report) }

  if @total_corrections.standing.get(at) is some(first) {
    has_ended = if report.scope is :part(part) {
      first.covers(part)
    } else {
      @do_parts_have_correction(first, at)
    }

    if has_ended { @total_corrections.end(at) }
  }

  if report.scope is :total(_) { @end_corrections_in_latest_total() }
}

// Ends the corrections that the accepted reports are now known to have.
fn Returns.review_corrections(edit self) {
  claim @differs_only_in_total_corrections(old self) and @keeps_corrections_of(old self)

  for at in @total_corrections.standing.keys() {
    if @do_parts_have_correction(@total_corrections.standing[at], at) { @total_corrections.end(at) }
  }

  @end_corrections_in_latest_total()
}

fn Returns.decide_corrections(edit self, decided: Report, decision: Decision) {
  claim @keeps_corrections_after(old self, decided, decision)

  if decided.scope is :total(_) {
    match decision {
      :approve => @end_overruled_corrections(decided)
      :reject => @total_corrections.forget(decided)
    }
  }

  // One may just have been approved, or have the correction of a total that was rejected.
  @note_accepted_totals()
  @review_corrections()
}

fn Returns.end_overruled_corrections(edit self, approved: Report) {
  @total_corrections.end_where((at, _) => approved.overrules(at))

  // A stale one needn't be standing, since its first total may have been rejected.
  if @stale_corrections.latest.get(:total) is some(stale) and approved.overrules(stale.at) {
    @total_corrections.end(stale.at)
  }
}

fn Returns.note_accepted_totals(edit self) {
  claim @differs_only_in_total_corrections(old self) and @keeps_corrections_of(old self)

  if @total_on_map is some(total) { @note_correction(total) }
  if @total.accepted is some(latest) { @note_correction(latest) }
}

// Whether the parts of `first` are known to have the correction that it brought.
fn Returns.do_parts_have_correction(self, first: Report, at: Moment) -> Bool {
  claim not result or @is_in_parts(first, at)

  if @has_corrected_part(first, time => time == at) or @do_parts_add_up_to(first) { return true }

  // A later correction only shows that this one was made too if no part can be from before it.
  @has_corrected_part(first, time => time > at)
    and first.parts().all(part => @parts.get(part)?.accepted is some(own) and own.as_of >= at)
}

fn Returns.has_corrected_part(self, total: Report, is_wanted: fn(Moment) -> Bool) -> Bool {
  @parts.any((part, slot) => {
    slot.accepted?.correction is some(own) and is_wanted(own.at) and total.covers(part)
  })
}

// Each poll asks this for every correction that stands, so the ballots are compared first.
fn Returns.do_parts_add_up_to(self, total: Report) -> Bool {
  claim not result or @is_borne_out(total)

  var ballots = 0
  for part, slot in @parts {
    if slot.accepted is some(own) and total.covers(part) { ballots += own.ballots }
  }

  ballots == total.ballots and total.is_sum_of(@parts_of(total))
}

// If the latest total is the sum of its parts, they have whatever corrections it has.
fn Returns.end_corrections_in_latest_total(edit self) {
  claim @differs_only_in_total_corrections(old self) and @keeps_corrections_of(old self)
  claim every total: Report {
    if (old self).remembers(total) { @remembers(total) }
  }

  if @total_corrections.standing.is_empty() { return }
  latest = @total.accepted else return
  if not @do_parts_add_up_to(latest) { return }

  @total_corrections.end_where((at, first) => latest.carries(at) and latest.includes_all_of(first))
}

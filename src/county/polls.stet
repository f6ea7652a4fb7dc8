// Takes in a poll's reports.
part of county

// Takes in what a poll has brought. New holds get ids from `next_id`.
pub fn Returns.receive(edit self, reports: [Report], max_jump: MaxJump, edit next_id: Int) {
  // Only an editor can take back a total.
  claim is_no_older(@total.accepted, old @total.accepted)

  claim @follows_poll(old self, reports)

  // Rule 8 in NOTES.md: no poll forgets or overrules a stale correction.
  claim @stale_corrections.keeps((old self).stale_corrections)

  claim @is_at_rest() and @holds_total_with_grounds()

  // Whether an accepted report has corrected a count, or a total has given way to revised parts.
  spec var is_declared = false

  // In the order of their times, each total meets the parts as they were when it was added up.
  in_order = reports.sorted_by(report => (report.as_of, report.scope is :total(_)))
  for index, report in in_order {
    invariant every done in 0..index { @has_heard(in_order[done]) }
    invariant @accepts_only(reports, since: old self)
    invariant is_no_older(@total.accepted, old @total.accepted)
    invariant @follows(old self)
    invariant @keeps_bars_of(old self)
    invariant @stale_corrections.keeps((old self).stale_corrections)
    invariant is_declared or @keeps_floor_of(old self)

    spec may_lower = @may_lower(report)
    outcome = @offer(report, max_jump.of_scope(report.scope), next_id)
    spec is_declared = is_declared or (outcome is :accepted and may_lower)
    if outcome is :held(_) { next_id += 1 }
    if outcome is :accepted and report.scope is :total(_) {
      spec hid_revision = @hides_revision()
      @choose_total()
      spec is_declared = is_declared or (hid_revision and @total_on_map is none)
    }
  }

  @review_corrections()
  spec hid_revision = @hides_revision()
  @choose_total()
  spec is_declared = is_declared or (hid_revision and @total_on_map is none)
  @review_total_on_map(edit next_id)

  // Rule 3 in NOTES.md: otherwise the poll has lowered no count on the map.
  prove if (old self).is_at_rest() and not is_declared {
    every measure: Measure { @amount_on_map(measure) >= (old self).amount_on_map(measure) }
  }

  // These steps keep the proof quick.
  prove every report in reports { @has_heard(report) }
  prove @accepts_only(reports, since: old self)
  prove @follows(old self)
  prove @keeps_hold_of(old self)
  prove @keeps_bars_of(old self)
}

fn Returns.offer(edit self, report: Report, max_jump: u32, id: Int) -> Outcome {
  claim if result is :accepted and report.scope is :part(part) {
    review.is_fair_step((old @parts).get(part)?.accepted, report, max_jump)
  }

  claim if result is :accepted and report.scope is :total(_) {
    (old self).is_fair_total(report, max_jump)
  }

  claim if report.scope is :limit { @limit.heeds_higher_limit(old @limit, report, result) }

  // Rule 4 in NOTES.md.
  claim if result is :accepted
      and report.scope is :total(_)
      and (old self).has_doubted_total_by(report.as_of) {
    (old self).is_borne_out(report) or (old self).has_figures_on_map(report)
  }

  // Only an accepted total that's no older ends a rejection, and no report starts one.
  claim every date: Moment {
    @counts_rejection(date)
      == ((old self).counts_rejection(date)
        and not (result is :accepted and report.scope is :total(_) and date <= report.as_of))
  }

  // Rule 8 in NOTES.md: an accepted total's correction is remembered, and no report ends one
  // without cause.
  claim if result is :accepted and report.scope is :total(_) { @remembers(report) }
  claim @keeps_corrections_of(old self)

  // Rule 12 in NOTES.md.
  claim if result is :accepted and report.scope is :total(_) and old @total.accepted is some(last) {
    every part: Part {
      if last.covers(part) { report.covers(part) }
    }
  }

  claim @stale_corrections.keeps((old self).stale_corrections)
  claim @keeps_floor_of(old self) or (result is :accepted and (old self).may_lower(report))

  // Nothing else changes on the map than a precinct or batch outside the total, by its own step.
  claim every measure: Measure {
    @amount_on_map(measure) - (old self).amount_on_map(measure)
      == if result is :accepted { (old self).step_on_map(report, measure) } else { 0 }
  }

  claim @keeps_bars_of(old self)
  claim is_no_older(@total.accepted, old @total.accepted)
  claim @has_heard(report) and @accepts_only([report], since: old self)
  claim every earlier: Report {
    if (old self).has_heard(earlier) { @has_heard(earlier) }
  }

  outcome = match report.scope {
    :part(part) => {
      edit slot = @parts.get_or_insert(part, Slot.new())
      slot.offer(report, review.of_part(report, slot.accepted, max_jump), id)
    }
    :total(_) => @total.offer(report, review.of_total(report, @context_of(report), max_jump), id)
    :limit => @limit.offer_limit(report, review.of_limit(report, @limit.accepted, max_jump), id)
  }

  prove if report.scope is :part(part) { differs_by_part(old @parts, @parts, part) }
  prove every measure: Measure {
    if not (outcome is :accepted and (old self).may_lower(report)) {
      @floor(measure) >= (old self).floor(measure)
    }
  } by {
    match report.scope {
      :part(part) => floor_after_part(old self, self, part, measure)
      :total(_) if outcome is :accepted => floor_after_total(old self, self, report, measure)
      else => floor_after_nothing(old self, self, measure)
    }
  }

  @note_outcome(report, outcome)
  outcome
}

// Keeps track of the rejections and the corrections, which outlast a report.
fn Returns.note_outcome(edit self, report: Report, outcome: Outcome) {
  proved require outcome is not :accepted or identical(@accepted_for(report.scope), report)
  claim @differs_only_in_memory(old self) and @keeps_corrections_of(old self)
  claim if outcome is :accepted and report.scope is :total(_) { @remembers(report) }
  claim @stale_corrections.keeps((old self).stale_corrections)
  claim every date: Moment {
    @counts_rejection(date)
      == ((old self).counts_rejection(date)
        and not (outcome is :accepted and report.scope is :total(_) and date <= report.as_of))
  }

  if outcome is :accepted and report.scope is :total(_) {
    @rejections.retain(date => date > report.as_of)
  }

  slot = match report.scope {
    :part(part) => @parts.get(part) else return
    :total(_) => @total
    :limit => @limit
  }

  // Rejected figures are ignored, along with their correction.
  is_stale = slot.is_stale(report) and not slot.has_rejected(report)
  if is_stale and slot.accepted is some(accepted) { @stale_corrections.note(report, accepted) }
  if outcome is :accepted or (is_stale and report.scope is :total(_)) { @note_correction(report) }
}

// Brings a county's returns up to date, if an earlier release saved them.
part of county

type ReturnsV1 {
  parts: Map<Part, Slot> = Map(),
  total: Slot = Slot.new(),
  limit: Slot = Slot.new(),
  total_in_use: Report? = none,
  hold_in_use: Hold? = none,
  settled_as_of: Moment? = none,
  rejections: List<Moment>? = none,  // the first releases didn't save these
  stale_corrections: StaleCorrections = StaleCorrections.new(),
  total_corrections: TotalCorrections = TotalCorrections.new(),
}
  claim every part, slot in @parts { slot.is_only_for(part) }
  claim @total.is_only_for_totals() and @limit.is_only_for_limits()
  claim if @total_in_use is some(total) {
    total.scope is :total(_) and @total.newest_accepted() is some(newest) and total.as_of <= newest
  }

  claim if @hold_in_use is some(hold) { hold.report.scope is :total(_) }

pub ReturnsV1 is Bytes { is_saved = true }

fn ReturnsV1.upgraded(take self) -> Returns {
  rejections = @rejections else rejections_that_count(@total)
  Returns {
    parts: take @parts,
    total: take @total,
    limit: @limit.with_rejections_dated(),
    total_on_map: take @total_in_use,
    hold_on_map: take @hold_in_use,
    settled_as_of: @settled_as_of,
    rejections,
    stale_corrections: take @stale_corrections,
    total_corrections: take @total_corrections,
  }
}

// They're dated by when each rejected total was first held, since repeats have moved its own date.
fn rejections_that_count(total: Slot) -> List<Moment> {
  total.rejected.map(hold => hold.since).filter(date => {
    not (total.accepted is some(latest) and latest.as_of > date)
      and not (total.approved_as_of is some(approved) and approved >= date)
  })
}

pub fn Returns.repair_if_old(edit self, edit next_id: Int) {
  // The first release never held a total that was on the map.
  @review_total_on_map(edit next_id)

  // Several didn't remember a total's correction. They did keep the accepted totals, and the time
  // of the last correction that an editor overruled.
  if @stale_corrections.latest.get(:total) is some(stale) and stale.is_overruled {
    @total_corrections.end(stale.at)
  }

  @note_accepted_totals()
}

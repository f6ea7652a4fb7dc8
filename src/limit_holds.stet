// What's different about a limit's slot. Other figures are ignored once they're rejected, but the
// county may really raise its limit to a rejected one. Ignoring that could mark a lead too soon.
part of slot

// A later and higher limit isn't ignored, unless it was rejected with that time or a later one.
pub spec fn Slot.heeds_higher_limit(self, earlier: Slot, limit: Report, outcome: Outcome) -> Bool {
  before = earlier.accepted else return true
  was_rejected = any hold in earlier.rejected {
    hold.report.has_figures_of(limit) and hold.rejected_as_of is some(time) and time >= limit.as_of
  }

  if limit.as_of <= before.as_of or limit.ballots <= before.ballots or was_rejected { return true }
  outcome is :accepted or (@held is some(hold) and hold.report.as_of >= limit.as_of)
}

// Like `offer`, but holds a rejected limit again if it's higher and has a later time.
pub fn Slot.offer_limit(edit self, limit: Report, suspicion: Suspicion?, id: Int) -> Outcome {
  claim @follows_offer(old self, limit, suspicion, result)
  claim if limit.scope is :limit and (old self).is_only_for_limits() { @is_only_for_limits() }
  claim @heeds_higher_limit(old self, limit, result)

  if not @is_raised_again(limit) { return @offer(limit, suspicion, id) }
  @renew_rejected(limit)

  // The review's own reason comes first. If it found none, the rejection is all that's against it.
  @hold(limit, suspicion else :rejected_limit, id)
}

// Like `decide`, but a limit may have been rejected several times, under an id for each.
pub fn Slot.decide_on_limit(edit self, id: Int, decision: Decision) {
  claim if fails or decision is :reject { identical(@accepted, old @accepted) }
  claim @lifts_bar_only_by_approval(old self, id, decision)

  limit = copy (@find_hold(id) else fail DecisionError.no_such_hold).report
  @decide(id, decision)
  match decision {
    :approve => @rejected.retain(earlier => not earlier.report.says_same_as(limit))
    :reject => for edit hold in @rejected {
      if hold.id == id { hold.rejected_as_of = limit.as_of }
    }
  }
}

// Whether a rejected limit is above the accepted one, and later than each of its rejections.
fn Slot.is_raised_again(self, limit: Report) -> Bool {
  current = @accepted else return false
  if @is_stale(limit) or @is_repeat(limit) or limit.ballots <= current.ballots { return false }

  @has_rejected(limit) and not @rejected.any(hold => {
    hold.report.says_same_as(limit) and hold.rejected_as_of is some(time) and time >= limit.as_of
  })
}

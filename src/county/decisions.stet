// Carries out an editor's decision on a hold.
part of county

// A decision can put a total on the map that has to be held, with an id from `next_id`.
pub fn Returns.decide(edit self, id: Int, decision: Decision, edit next_id: Int) {
  // A total that's rejected on the map leaves it at once.
  claim if decision is :reject and (old @hold_on_map) is some(hold) and hold.id == id {
    succeeds and @total_on_map != hold.report
  }

  // Any total's rejection counts, and only approving one that's no older ends that.
  claim if succeeds and (old self).find_hold(id) is some(hold) {
    is_total = hold.report.scope is :total(_)
    (not is_total or decision is :approve or @counts_rejection(hold.report.as_of))
      and every date: Moment {
        if (old self).counts_rejection(date) {
          @counts_rejection(date)
            == not (is_total and decision is :approve and date <= hold.report.as_of)
        }
      }
  }

  claim if succeeds and (old self).find_hold(id) is some(hold) {
    @keeps_corrections_after(old self, hold.report, decision)
  }

  claim if succeeds { @is_at_rest() and @holds_total_with_grounds() }
  claim if succeeds { @follows_decision(old self, id, decision) } else { identical(self, old self) }

  decided = copy (@find_hold(id) else fail DecisionError.no_such_hold).report
  rejections = @rejections_after(decided, decision)
  replaced = @accepted_for(decided.scope)
  @carry_out(id, decision, edit next_id)

  spec carried_out = self
  @rejections = rejections
  if decision is :approve { @stale_corrections.overrule(decided, replaced) }
  @decide_corrections(decided, decision)
  prove @differs_only_in_memory(carried_out)
}

// What a decision does to the holds, the accepted reports and the map.
fn Returns.carry_out(edit self, id: Int, decision: Decision, edit next_id: Int) {
  claim if decision is :reject and (old @hold_on_map) is some(hold) and hold.id == id {
    succeeds and @total_on_map != hold.report
  }

  claim if succeeds { @is_at_rest() and @holds_total_with_grounds() }
  claim if succeeds { @follows_decision(old self, id, decision) } else { identical(self, old self) }

  if @hold_on_map is some(hold) and hold.id == id {
    @decide_total_on_map(hold, decision)
  } else {
    found = copy (@find_hold(id) else fail DecisionError.no_such_hold)
    report = found.report
    match report.scope {
      :part(part) => @parts[part].decide(id, decision)
      :total(_) if decision is :reject => @reject_total(found)
      :total(_) => @total.decide(id, decision)
      :limit => @limit.decide_on_limit(id, decision)
    }

    prove @follows(old self)

    // The editor has vouched for the figures on the map, by way of a later copy.
    if decision is :approve and @hold_on_map is some(hold) and hold.report.says_same_as(report) {
      @hold_on_map = none
    }
  }

  @choose_total()
  @review_total_on_map(edit next_id)
}

fn Returns.decide_total_on_map(edit self, hold: Hold, decision: Decision) {
  proved require hold.report.scope is :total(_)

  @hold_on_map = none
  match decision {
    :approve => {
      @total.approve_total_on_map(hold)
      @settled_as_of = hold.report.as_of
    }
    :reject => {
      @total.reject_total(hold)
      @total_on_map = none
    }
  }
}

// An earlier copy of it may have been accepted, and may be on the map.
fn Returns.reject_total(edit self, hold: Hold) {
  proved require hold.report.scope is :total(_)
  claim @bars(hold.report) and @keeps_bars_of(old self)
  claim identical(self, Returns { ..old self, total: @total, total_on_map: @total_on_map })

  @total.reject_total(hold)
  if @total_on_map is some(total) and total.says_same_as(hold.report) { @total_on_map = none }
}

fn Returns.rejections_after(self, decided: Report, decision: Decision) -> List<Moment> {
  claim decided.scope is not :total(_) or decision is :approve or result.has(decided.as_of)
  claim every date: Moment {
    if @counts_rejection(date) {
      result.has(date)
        == not (decided.scope is :total(_) and decision is :approve and date <= decided.as_of)
    }
  }

  var dates = copy @rejections
  if decided.scope is not :total(_) { return dates }
  if decision is :approve { return dates.filter(date => date > decided.as_of) }

  // Any accepted copy is rejected with it.
  for each in [@total.accepted, @total_on_map] {
    if each is some(total) and total.says_same_as(decided) { dates.push(total.as_of) }
  }

  dates + [decided.as_of]
}

// Works out from the limit how many ballots can still be uncounted.
part of county

// The most ballots that can still be added to those on the map, if that's known. It's worked out
// from what's on the map, so it takes in any ballots that are held or waiting too.
pub fn Returns.uncounted_at_most(self) -> Int? {
  claim if result is some(uncounted) {
    uncounted >= 0
      and @limit.accepted is some(limit)
      and uncounted + @reports_on_map().sum(report => Int(report.ballots)) == limit.ballots
      and uncounted + @amount_on_map(:ballots) == limit.ballots
  }

  uncounted = try @left_after(@reports_on_map())
  if @has_hidden_rise_over(u32(uncounted)) { none } else { uncounted }
}

// The limit less these reports' ballots.
fn Returns.left_after(self, reports: [Report]) -> Int? {
  limit = try @limit.accepted
  counted = reports.sum(report => Int(report.ballots))

  // A count that's above the limit shows that it isn't one.
  if counted > limit.ballots { return none }
  if @total.accepted is some(latest) and latest.ballots > limit.ballots { return none }
  limit.ballots - counted
}

// Whether accepted reports that aren't on the map would add more than this to one of its counts.
fn Returns.has_hidden_rise_over(self, allowance: u32) -> Bool {
  if @total.accepted is some(latest) and not @has_revised_part(latest, latest.as_of) {
    if latest.counts().exceeds(Counts.of(@displaced_by(latest)), allowance) { return true }
  }

  total = @total_on_map else return false
  inside = @parts_of(total)
    .filter(part => not total.is_corrected_after(part.as_of) and not @is_settled(part.as_of))

  // If none is newer and they come to more, it's the total that's in question, and it's held.
  inside.any(part => part.as_of > total.as_of)
    and Counts.of(inside).exceeds(total.counts(), allowance)
}

// A total that's set aside can still show, with the parts outside it, that the limit is too low.
fn Returns.left_after_parts(self) -> Int? {
  claim if result is some(left) {
    left >= 0
      and @limit.accepted is some(limit)
      and left + amount_with(none, @parts, :ballots) == limit.ballots
  }

  claim (result is not none)
    == (@limit.accepted is some(limit)
      and amount_with(none, @parts, :ballots) <= limit.ballots
      and amount_with(@total.accepted, @parts, :ballots) <= limit.ballots)

  parts = @accepted_parts()
  prove parts.sum(part => Int(part.ballots)) == amount_with(none, @parts, :ballots)
  if @total.accepted is some(latest) {
    proof stands_in(latest, @parts, :ballots)
  }

  left = try @left_after(parts)
  latest = @total.accepted else return left

  // The parts outside it count either way, so it only has to fit in place of those inside it.
  inside = @parts_of(latest).sum(part => Int(part.ballots))
  if latest.ballots - inside > left { none } else { left }
}

// Describes the held reports to an editor.
import printf
import ./desk { Desk }
import ./reports { Counts, Report, Scope }

pub fn lines(state: Desk) -> List<Text> {
  var lines = List<Text>()
  for (race, hold) in state.holds() {
    scope = hold.report.scope
    accepted = state.accepted_for(race, scope).map(report => describe(report)) else "nothing"
    subject = "{race.name()}, {scope_name(scope)}"
    reason = if state.is_set_aside(race, hold) {
      "its county's totals are set aside"
    } else {
      hold.suspicion.explanation
    }

    lines.push("Hold {hold.id}: {subject}: {reason}")
    lines.push("  held:     {describe(hold.report)}")
    if not state.is_held_on_map(race, hold.id) { lines.push("  accepted: {accepted}") }
    if scope is :total(_) {
      lines.push("  parts:    {describe_parts(hold.report, state.parts_of(race, hold.report))}")
    }
  }

  // The names and reasons are a server's own text.
  lines.map(line => printf.replace_control_chars(line))
}

fn scope_name(scope: Scope) -> Text {
  match scope {
    :part(:precinct(name)) => "precinct {name}"
    :part(:mail_batch(name)) => "mail batch {name}"
    :total(_) => "total"
    :limit => "limit"
  }
}

fn describe(report: Report) -> Text {
  var facts: List<Text> = ["{report.ballots} ballots"]
  for choice, count in report.votes { facts.push("{choice} {count}") }
  if report.scope is :total(parts) { facts.push("in {parts.size.with_noun("part", "parts")}") }
  facts.push("from the {report.source.name} as of {report.as_of}")
  if report.correction is some(correction) {
    facts.push("corrected at {correction.at} ({correction.reason})")
  }

  facts.join(", ")
}

fn describe_parts(total: Report, parts: [Report]) -> Text {
  times = parts.map(part => part.as_of)
  (some(oldest), some(newest)) = (times.min(), times.max()) else return "nothing"
  sum = Counts.of(parts)

  // The total's choices come first, so that the two lines are easy to compare.
  var choices = Set.of(total.votes.keys())
  choices.extend(sum.votes.keys())

  var facts: List<Text> = ["{sum.ballots} ballots"]
  for choice in choices { facts.push("{choice} {sum.votes_for(choice)}") }
  facts.push("in {parts.size.with_commas()} of {total.parts().size.with_noun("part", "parts")}")
  facts.push("as of {oldest} to {newest}")
  facts.join(", ")
}

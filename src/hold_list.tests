import ./samples { corrected, deliver, limit, part, row, total }

test "each hold is shown beside what's accepted, with no control characters" {
  var state = Desk.new("2027-spring")
  first = [limit(0, 9000), limit(1, 10), part("M\u{1b}", 2, 3000, 0)]
  deliver(edit state, :county, first.map(report => row(report)))
  deliver(edit state, :state, [row(corrected(total("P1 P2", 4, 4000, 1), 3))])
  expect lines(state).join("\n") == """
    Hold 1: mayor, alder, limit: it lowers the limit by more than one report may
      held:     10 ballots, from the county as of 2027-03-01T00:01:00.000Z
      accepted: 9000 ballots, from the county as of 2027-03-01T00:00:00.000Z
    Hold 2: mayor, alder, mail batch M\u{fffd}: it adds more than one report may
      held:     3000 ballots, ash 3000, birch 0, from the county as of 2027-03-01T00:02:00.000Z
      accepted: nothing
    Hold 3: mayor, alder, total: it adds more than one report may
      held:     4001 ballots, ash 4000, birch 1, in 2 parts, from the state as of 2027-03-01T00:04:00.000Z, corrected at 2027-03-01T00:03:00.000Z (typing error)
      accepted: nothing
      parts:    nothing
    """
}

test "a total's own hold says that it's on the map, and why it's held" {
  var state = Desk.new("2027-spring")
  sum = total("P1 P2", 5, 2000, 10)
  deliver(edit state, :state, [row(sum), row(sum, "judge")])
  deliver(edit state, :county, [row(part("P1", 4, 0, 11)), row(part("P1", 4, 1500, 0), "judge")])
  expect lines(state).filter(line => line.contains(", total: ")).join("\n") == """
    Hold 1: mayor, alder, total: it is on the map now, but its precincts and batches come to more
    Hold 3: judge, alder, total: it is on the map now, but a precinct or batch in it was held
    """
}

test "a total is listed with its accepted parts, which replace the accepted line on the map" {
  var state = Desk.new("2027-spring")
  deliver(edit state, :state, [row(total("P1 P2", 10, 1400, 100))])
  deliver(edit state, :county, [row(part("P1", 9, 50, 150))])
  deliver(edit state, :county, [row(part("M1", 12, 1, 2)), row(part("P3", 3, 7, 7))])
  deliver(edit state, :state, [row(total("P1 P2 M1", 15, 1450, 200))])
  expect lines(state).join("\n") == """
    Hold 1: mayor, alder, total: it is on the map now, but its precincts and batches come to more
      held:     1500 ballots, ash 1400, birch 100, in 2 parts, from the state as of 2027-03-01T00:10:00.000Z
      parts:    200 ballots, ash 50, birch 150, in 1 of 2 parts, as of 2027-03-01T00:09:00.000Z to 2027-03-01T00:09:00.000Z
    Hold 2: mayor, alder, total: it follows a doubted total
      held:     1650 ballots, ash 1450, birch 200, in 3 parts, from the state as of 2027-03-01T00:15:00.000Z
      accepted: 1500 ballots, ash 1400, birch 100, in 2 parts, from the state as of 2027-03-01T00:10:00.000Z
      parts:    203 ballots, ash 51, birch 152, in 2 of 3 parts, as of 2027-03-01T00:09:00.000Z to 2027-03-01T00:12:00.000Z
    """
}

test "the parts' choices are in the total's order, with any that it leaves out" {
  sum = Report { ..total("P1", 5, 0, 9), votes: Map.of_pairs([("birch", 9)]) }
  expect describe_parts(sum, [part("P1", 4, 1, 2)])
    .starts_with("3 ballots, birch 2, ash 1, in 1 of 1 part, as of")
}

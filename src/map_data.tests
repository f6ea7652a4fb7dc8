import ./samples { corrected, deliver, limit, minute, part, row, spring_election, total }

fn map_after(rows: [Text]) -> MapData {
  var state = Desk.new("2027-spring")
  deliver(edit state, :county, rows)
  build(state, spring_election(), minute(61))
}

// Ash leads the mayor's race by 200, with at most 100 ballots left.
fn decided() -> List<Text> { [row(total("P1 P2", 5, 550, 350)), row(limit(0, 1000))] }

test "a contest is written with its margin, its times and its limit" {
  rows = [row(part("P1", 1, 9, 9)), row(corrected(part("M1", 7, 10, 40), 6))] + decided()
  expected = `
    {"id":"mayor","name":"Mayor","choices":{"ash":"Ash","birch":"Birch"},
    "ballots":950,"votes":{"ash":560,"birch":390},"leader":"ash","margin":170,
    "margin_points":17.89,"uncounted_at_most":50,
    "oldest_as_of":"2027-03-01T00:05:00.000Z","newest_as_of":"2027-03-01T00:07:00.000Z",
    "unbeatable":true,"ballots_waiting":0,"cautions":[],"counties":[
    {"id":"alder","name":"Alder County",
    "ballots":950,"votes":{"ash":560,"birch":390},"leader":"ash","margin":170,
    "margin_points":17.89,"uncounted_at_most":50,
    "oldest_as_of":"2027-03-01T00:05:00.000Z","newest_as_of":"2027-03-01T00:07:00.000Z",
    "precincts":3,"precincts_reporting":2,
    "limit":{"max_ballots":1000,"source":"county","as_of":"2027-03-01T00:00:00.000Z"},
    "totals_set_aside":false,"ballots_waiting":0,"cautions":[],"reports":[
    {"is_total":true,"precincts":["P1","P2"],"mail_batches":[],"source":"county",
    "as_of":"2027-03-01T00:05:00.000Z","ballots":900,"votes":{"ash":550,"birch":350}},
    {"is_total":false,"precincts":[],"mail_batches":["M1"],"source":"county",
    "as_of":"2027-03-01T00:07:00.000Z",
    "correction":{"at":"2027-03-01T00:06:00.000Z","reason":"typing error"},
    "ballots":50,"votes":{"ash":10,"birch":40}}]}]}
    `
  expect json.encode(map_after(rows).contests[0]) == expected.replace("\n", "")
}

test "what isn't known is null" {
  written = json.encode(map_after([]))
  for field in ["leader", "margin_points", "uncounted_at_most", "newest_as_of", "limit", "error"] {
    expect written.contains("\"{field}\":null")
  }
}

test "a county that hasn't been heard from keeps a contest open" {
  alder: List<Text> = [row(part("P1", 5, 900, 0), "judge"), row(limit(0, 900), "judge")]
  expect not map_after(alder).contests[1].unbeatable
  expect map_after(alder + [row(limit(0, 899), "judge", "brook")]).contests[1].unbeatable
  expect not map_after(alder + [row(limit(0, 900), "judge", "brook")]).contests[1].unbeatable
}

test "a hold of any kind, in any of a contest's counties, withholds the mark" {
  county = each("alder", "brook")
  clear = [
    row(part("P1", 5, 900, 0), "judge"),
    row(limit(0, 900), "judge"),
    row(limit(0, 9), "judge", "brook"),
  ]
  trouble = each(
    part(if county == "alder" { "P2" } else { "Q1" }, 6, 0, 1001),
    part("M1", 6, 0, 2001),
    total("M1", 6, 0, 3001),
    limit(0, 8),
  )

  expect map_after(clear).contests[1].unbeatable
  judge = map_after(clear + [row(trouble, "judge", county)]).contests[1]
  expect judge.cautions == [:held_report] and not judge.unbeatable
}

test "each caution withholds the mark" (caution: Caution) {
  trouble = match caution {
    :held_report => row(total("P1 P2", 6, 350, 550))
    :refused_report => row(part("P1", 6, 1, 1), county: "elder")
    :outdated_figures => row(corrected(part("P1", 6, 1, 1), 6))
  }

  expect map_after(decided()).contests[0].unbeatable
  mayor = map_after(decided() + [trouble]).contests[0]
  expect mayor.cautions == [caution] and not mayor.unbeatable
}

test "a contest adds the parts of a county that's set aside to the total of one that isn't" {
  var state = Desk.new("2027-spring")
  alder = [limit(0, 1000), part("P1", 1, 900, 0), total("P1 P2", 5, 900, 50)]
  brook = [limit(0, 100), part("Q1", 1, 1, 1), total("Q1", 5, 10, 20)]
  deliver(edit state, :state, alder.map(report => row(report, "judge")))
  deliver(edit state, :state, brook.map(report => row(report, "judge", "brook")))
  deliver(edit state, :state, [row(total("P1 P2", 6, 9000, 50), "judge")])
  state.switch_totals([Race { contest: "judge", county: "alder" }], :set_aside, true)

  judge = build(state, spring_election(), minute(61)).contests[1]
  written = judge.figures.value
  expect written.votes.values() == [910, 20] and written.uncounted_at_most == 170
  expect judge.unbeatable and judge.cautions.is_empty()
  expect judge.counties.map(county => county.totals_set_aside) == [true, false]
  expect judge.counties.map(county => county.reports[0].is_total) == [false, true]
  expect judge.counties[0].precincts_reporting == 1 and written.oldest_as_of == minute(1)
}

test "a contest's waiting ballots are its counties' sum, and are no caution" {
  alder = [limit(0, 1000), total("P1 P2", 5, 900, 0), part("P1", 6, 930, 0)]
  brook = [limit(0, 100), total("Q1 M1", 5, 10, 20), part("Q1", 6, 14, 20)]
  rows =
    alder.map(report => row(report, "judge")) + brook.map(report => row(report, "judge", "brook"))
  judge = map_after(rows).contests[1]
  expect judge.counties.map(county => county.ballots_waiting) == [30, 4]
  expect judge.ballots_waiting == 34 and judge.unbeatable
}

import ./samples { corrected, feed_json, limit, minute, part, row, spring_election, total }

fn read_rows(rows: [Text]) -> Feed {
  parse(feed_json(rows), :county, spring_election(), minute(60))
}

// Reads the bad row beside a good one, which has to get through.
fn refusal(bad_row: Text) -> Text {
  feed = read_rows([row(part("P3", 0, 1, 1)), bad_row])
  expect feed.entries.size == 1 and feed.refusals.size == 1
  feed.refusals[0].message.trim_prefix("report 2: ")
}

type Minute = Int where 0 <= it <= 60
type Votes = u32 where it <= 2000

test "a report with any times and counts is read as it was sent" (
  at: Minute,
  ash: Votes,
  birch: Votes,
  correction_age: Minute?,
) {
  plain = each(
    part(each("P1", "M1"), at, ash, birch),
    total(each("P1", "P1 P2", "P1 P2 M1"), at, ash, birch),
    limit(at, ash),
  )

  sent = if correction_age is some(age) { corrected(plain, at - age) } else { plain }
  expect read_rows([row(sent)]).entries.map(entry => entry.report)
    == [Report { ..sent, source: :county }]
}

test "each kind of report is read" {
  sent = [
    corrected(part("P1", 5, 3, 4), 2),
    part("M1", 6, 1, 0),
    Report { ..total("P1 M1", 7, 4, 4), source: :county },
    limit(8, 900),
  ]
  feed = read_rows(sent.map(report => row(report)))
  expect feed.refusals.is_empty()
  expect feed.entries == sent.map(report => Entry { contest: "mayor", county: "alder", report })
}

test "a contest that isn't followed is skipped unread" {
  expect read_rows([`{"contest":"sheriff","kind":"ranked"}`]) == Feed { entries: [], refusals: [] }
}

test "a report that's impossible or incomplete is refused" {
  good = part("P1", 0, 3, 4)
  expect refusal(row(Report { ..good, ballots: 6 })) == "it has more votes than ballots"
  expect refusal(row(corrected(good, 1))) == "its correction is later than its figures"
  expect refusal(row(part("P9", 0, 3, 4))) == "county alder has no precinct P9"
  expect refusal(row(good).replace(`"id"`, `"name"`)) == "it has no id"
  expect refusal(row(good).replace(`"ash":3`, `"ash":-3`)).contains("ash")
  expect refusal(row(good).replace(`"birch":4`, `"ash":4`)).contains("ash")
  expect refusal(row(limit(0, 9)).replace("max_ballots", "ballots")) == "it has no max_ballots"
}

test "a total has to say what's in it" {
  expect refusal(row(total("", 0, 3, 4)))
    == "it has ballots, but includes no precinct or mail batch"
  expect refusal(row(total("P1", 0, 3, 4)).replace("includes", "x")) == "it has no includes"
  expect refusal(row(total("P1", 0, 3, 4)).replace("mail_batches", "x")).contains("mail_batches")
}

test "a server's clock may be a little ahead, but no more" {
  expect read_rows([row(part("P1", 65, 3, 4))]).entries.size == 1
  expect refusal(row(part("P1", 66, 3, 4))) == "it's dated in the future"
}

test "a refusal names its contest if it can" {
  feed = read_rows([`{"contest":"judge"}`, "7"])
  expect feed.refusals[0].contest == "judge" and feed.refusals[1].contest is none
}

test "a feed for another election, or half of one, is refused whole" {
  whole = feed_json([row(part("P1", 0, 3, 4))])
  expect parse(
    whole.replace("spring", "rehearsal"),
    :state,
    spring_election(),
    minute(60),
  ) fails Invalid { message: "it's for the election 2027-rehearsal" }
  expect parse(whole[..whole.size - 1], :state, spring_election(), minute(60)) fails Invalid { .. }
}

test "damaged input never panics" (position: u16, new_byte: u8) {
  var body = feed_json([row(corrected(total("P1 M1", 5, 3, 4), 2)), row(limit(0, 9))]).into_bytes()
  body[Int(position) % body.size] = new_byte
  feed = parse(body, :state, spring_election(), minute(60)) catch _ { return }
  expect feed.entries.all(entry => entry.report.as_of <= minute(65))
}

import ./samples { election_json, feed_json, spring_election }

const noon = "Mon, 01 Mar 2027 12:00:00 GMT"
const url: Url = "https://county.example/feed.json"

fn feed_reply(headers: [(Str, Str)]) -> web.SendResult { web.reply(200, feed_json([]), headers) }

// Returns the answer, and the request's If-None-Match and If-Modified-Since.
fn ask(
  reply: web.SendResult,
  known: Validators? = none,
  address: Url = url,
  election: Election = spring_election(),
) -> (Answer, Text?, Text?) {
  var http = web.FakeHttp { replies: [reply] }
  answer = with Http = edit http { at(:county, address).fetch(known, election) }
  (answer, http.sent[0].header("if-none-match"), http.sent[0].header("if-modified-since"))
}

fn validators_from(headers: [(Str, Str)]) -> Validators {
  :changed(_, validators) = ask(feed_reply(headers)).0 else panic("the feed is valid")
  validators
}

test "a feed's validators are sent back" {
  known = validators_from([("etag", `"v1"`), ("last-modified", noon)])
  (answer, etag, since) = ask(web.reply(304), known)
  expect answer == :unchanged and etag == `"v1"` and since == noon
}

test "they aren't sent to another address, or once the election file has changed" {
  known = validators_from([("etag", `"v1"`)])
  edited = election.parse(election_json.replace("P3", "P4"))
  expect ask(feed_reply([]), known, address: "https://county.example/other.json").1 is none
  expect ask(feed_reply([]), known, election: edited).1 is none
}

test "a time isn't trusted within its own second" {
  expect validators_from([("last-modified", noon), ("date", noon)]).last_modified is none
}

test "anything but a feed is a failure" {
  expect ask(web.reply(404)).0 == :failed("it responded with status 404")
  expect ask(web.reply(304)).0 == :failed("it responded with status 304")
  expect ask(web.reply(200, "<html>")).0 is :failed(why)
    and why.starts_with("its feed can't be used")
}

// Asks a results server for its feed, unless that hasn't changed.
import json
import sha256
import web
import ./desk { Answer, Validators }
import ./election { Election }
import ./feed
import ./reports { Source }

// Memory is set aside for the length that a response states, so a wrong one could end the program.
// The feed of a state with 10,000 precincts and 10 contests has under 20 MB.
const max_feed_bytes = 256 << 20

pub type Server { pub readonly source: Source, api: web.Client }

pub fn at(source: Source, url: Url) -> Server {
  retry = web.Retry { max_attempts: 2, time_limit: 30s }
  Server { source, api: web.Client { site: web.site(url), timeout: 20s, retry } }
}

// `known` has the validators of the last feed that was taken from this server.
pub fn Server.fetch(self, known: Validators?, election: Election) -> Answer {
  fingerprint = @fingerprint(election)
  var headers = List<(Str, Str)>()
  if known is some(last) and last.fingerprint == fingerprint {
    if last.etag is some(etag) { headers.push(("if-none-match", etag)) }
    if last.last_modified is some(time) { headers.push(("if-modified-since", time)) }
  }

  result = @api.send("/", web.Request { headers, max_body: max_feed_bytes })
  :response(response) = result else return :failed(result.describe())
  if response.status == 304 and not headers.is_empty() { return :unchanged }
  if response.status != 200 { return :failed("it responded with status {response.status}") }

  // A body that was cut off isn't JSON, so this notices that too.
  parsed = feed.parse(response.body, @source, election, Clock.now()) catch e {
    return :failed("its feed can't be used: {e.message}")
  }

  etag = response.header("etag")
  :changed(parsed, Validators { fingerprint, etag, last_modified: settled_time(response) })
}

// Last-Modified counts whole seconds, so a feed that was sent in the second in which it changed may
// change again under the same value.
fn settled_time(response: web.Response) -> Str? {
  modified = try response.header("last-modified")
  if response.header("date") == modified { none } else { modified }
}

fn Server.fingerprint(self, election: Election) -> [u8; 32] {
  address = @api.site.address_of("/") else panic("a site has an address of its own")
  sha256.sha256("{address} {json.encode(election)}")
}

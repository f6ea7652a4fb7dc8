# What the large nights share: a state with 10,000 precincts and 10 contests, its two servers on
# real sockets, and the built program. Half of the precincts are in one county.
import hashlib
import http.server
import json
import os
import subprocess
import threading
import time

SIZES = {"c0": 5000, **{f"c{n}": 100 for n in range(1, 51)}}
CONTESTS = [f"race{n}" for n in range(10)]
PRECINCTS = {county: [f"p{n}" for n in range(size)] for county, size in SIZES.items()}
feeds, stated_lengths, statuses = {}, {}, []


class Servers(http.server.BaseHTTPRequestHandler):
    def do_GET(self):
        body = feeds[self.path]
        etag = '"%s"' % hashlib.sha256(body).hexdigest()
        status = 304 if self.headers["If-None-Match"] == etag else 200
        statuses.append(status)
        self.send_response(status)
        self.send_header("ETag", etag)
        self.send_header("Content-Length", str(stated_lengths.get(self.path, len(body))))
        self.end_headers()
        if status == 200:
            self.wfile.write(body)

    def log_message(self, *_):
        pass


def row(kind, contest, county, minute, **fields):
    as_of = f"2020-11-03T21:{minute:02}:00Z"
    return {"kind": kind, "contest": contest, "county": county, "as_of": as_of, **fields}


def counts(ash, birch):
    return {"ballots": ash + birch, "votes": {"ash": ash, "birch": birch}}


def correction_at(minute):
    return {"at": f"2020-11-03T21:{minute:02}:00Z", "reason": "typing error"}


def publish(path, rows):
    feeds[path] = json.dumps({"election": "large", "reports": rows}).encode()


def publish_precincts(minute, ash, birch, **fields):
    publish("/county", [
        row("precinct", contest, county, minute, id=name, **counts(ash, birch), **fields)
        for contest in CONTESTS for county in SIZES for name in PRECINCTS[county]
    ])


def publish_totals(minute, ash, birch, max_ballots):
    rows = []
    for contest in CONTESTS:
        for county, size in SIZES.items():
            includes = {"precincts": PRECINCTS[county], "mail_batches": []}
            figures = counts(ash * size, birch * size)
            rows.append(row("total", contest, county, minute, includes=includes, **figures))
            rows.append(row("limit", contest, county, minute, max_ballots=max_ballots * size))
    publish("/state", rows)


def run(*arguments, exit_code=0):
    urls = {"STATE_URL": os.environ["URL"] + "/state", "COUNTY_URL": os.environ["URL"] + "/county"}
    began = time.monotonic()
    done = subprocess.run([os.environ["PROGRAM"], *arguments], env={**os.environ, **urls},
                          stdout=subprocess.PIPE, text=True)
    assert done.returncode == exit_code, done.returncode
    print(f"{arguments[0]}: {time.monotonic() - began:.1f} s")
    return done.stdout


def written_map():
    with open("map.json") as file:
        return json.load(file)


def expect_first_contest(ash, birch, unbeatable):
    contest = written_map()["contests"][0]
    found = (contest["votes"], contest["unbeatable"])
    assert found == ({"ash": ash, "birch": birch}, unbeatable), found


def open_newsroom():
    max_jump = {"precinct": 1000, "mail_batch": 1000, "total": 1_000_000}
    choices = {"ash": "A", "birch": "B"}
    with open("election.json", "w") as file:
        json.dump({
            "id": "large",
            "counties": {
                county: {"name": county, "precincts": names, "max_jump": max_jump}
                for county, names in PRECINCTS.items()
            },
            "contests": {
                contest: {"name": contest, "choices": choices, "counties": list(SIZES)}
                for contest in CONTESTS
            },
        }, file)

    server = http.server.ThreadingHTTPServer(("127.0.0.1", int(os.environ["PORT"])), Servers)
    threading.Thread(target=server.serve_forever, daemon=True).start()

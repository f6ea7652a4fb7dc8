#!/usr/bin/env python3
# Runs the built program over real sockets, on a state with 10,000 precincts and 10 contests. Half
# of the precincts are in one county.
import hashlib
import http.server
import json
import os
import subprocess
import threading
import time

SIZES = {"c0": 5000, **{f"c{n}": 100 for n in range(1, 51)}}
CONTESTS = [f"race{n}" for n in range(10)]
PRECINCTS = {county: [f"p{n}" for n in range(size)] for county, size in SIZES.items()}
feeds, stated_lengths, statuses = {}, {}, []


class Servers(http.server.BaseHTTPRequestHandler):
    def do_GET(self):
        body = feeds[self.path]
        etag = '"%s"' % hashlib.sha256(body).hexdigest()
        status = 304 if self.headers["If-None-Match"] == etag else 200
        statuses.append(status)
        self.send_response(status)
        self.send_header("ETag", etag)
        self.send_header("Content-Length", str(stated_lengths.get(self.path, len(body))))
        self.end_headers()
        if status == 200:
            self.wfile.write(body)

    def log_message(self, *_):
        pass


def row(kind, contest, county, minute, **fields):
    as_of = f"2020-11-03T21:{minute:02}:00Z"
    return {"kind": kind, "contest": contest, "county": county, "as_of": as_of, **fields}


def counts(ash, birch):
    return {"ballots": ash + birch, "votes": {"ash": ash, "birch": birch}}


def correction_at(minute):
    return {"at": f"2020-11-03T21:{minute:02}:00Z", "reason": "typing error"}


def publish(path, rows):
    feeds[path] = json.dumps({"election": "large", "reports": rows}).encode()


def publish_precincts(minute, ash, birch, **fields):
    publish("/county", [
        row("precinct", contest, county, minute, id=name, **counts(ash, birch), **fields)
        for contest in CONTESTS for county in SIZES for name in PRECINCTS[county]
    ])


def publish_totals(minute, ash, birch, max_ballots):
    rows = []
    for contest in CONTESTS:
        for county, size in SIZES.items():
            includes = {"precincts": PRECINCTS[county], "mail_batches": []}
            figures = counts(ash * size, birch * size)
            rows.append(row("total", contest, county, minute, includes=includes, **figures))
            rows.append(row("limit", contest, county, minute, max_ballots=max_ballots * size))
    publish("/state", rows)


def run(*arguments, exit_code=0):
    urls = {"STATE_URL": os.environ["URL"] + "/state", "COUNTY_URL": os.environ["URL"] + "/county"}
    began = time.monotonic()
    done = subprocess.run([os.environ["PROGRAM"], *arguments], env={**os.environ, **urls},
                          stdout=subprocess.PIPE, text=True)
    assert done.returncode == exit_code, done.returncode
    print(f"{arguments[0]}: {time.monotonic() - began:.1f} s")
    return done.stdout


def expect_first_contest(ash, birch, unbeatable):
    with open("map.json") as file:
        contest = json.load(file)["contests"][0]
    found = (contest["votes"], contest["unbeatable"])
    assert found == ({"ash": ash, "birch": birch}, unbeatable), found


max_jump = {"precinct": 1000, "mail_batch": 1000, "total": 1_000_000}
with open("election.json", "w") as file:
    json.dump({
        "id": "large",
        "counties": {
            county: {"name": county, "precincts": names, "max_jump": max_jump}
            for county, names in PRECINCTS.items()
        },
        "contests": {
            contest: {"name": contest, "choices": {"ash": "A", "birch": "B"}, "counties": list(SIZES)}
            for contest in CONTESTS
        },
    }, file)

server = http.server.ThreadingHTTPServer(("127.0.0.1", int(os.environ["PORT"])), Servers)
threading.Thread(target=server.serve_forever, daemon=True).start()

publish_precincts(1, 60, 40)
publish_totals(2, 60, 40, max_ballots=200)
run("poll", ".")
expect_first_contest(600_000, 400_000, unbeatable=False)

run("poll", ".")
assert statuses == [200, 200, 304, 304], statuses

publish_totals(3, 120, 70, max_ballots=200)
run("poll", ".")
expect_first_contest(1_200_000, 700_000, unbeatable=True)

# The largest county goes back to its precincts, and then to its totals again.
assert run("behind", ".") == "Nothing is waiting.\n"
run("set-aside", ".", "c0", exit_code=1)
assert run("set-aside", "--allow-fall", ".", "c0").count("c0: totals set aside\n") == 10
expect_first_contest(900_000, 550_000, unbeatable=False)
assert run("behind", ".").splitlines() == [
    f"{contest}, c0: 450000 waiting, totals set aside" for contest in CONTESTS
]
assert run("restore", "--contest", "race0", ".", "c0") == "race0, c0: totals restored\n"
expect_first_contest(1_200_000, 700_000, unbeatable=True)
run("restore", ".", "c0")

publish_precincts(4, 5000, 70)
assert run("poll", ".") == "100,000 reports are held.\n"
assert run("holds", ".").count("\n") == 300_000
run("reject", ".", "1")
run("approve", ".", "100000")
expect_first_contest(1_200_000, 700_000, unbeatable=False)

# Late precincts have more votes for Birch than the totals do, so all 510 of those are held too.
publish_precincts(2, 60, 90)
assert run("poll", ".") == "100,508 reports are held.\n"
listing = run("holds", ".")
assert listing.count("on the map now") == listing.count("  parts: ") == 510
assert listing.count("in 5,000 of 5,000 parts") == 10
run("reject", ".", "100001")
expect_first_contest(900_000, 800_000, unbeatable=False)

# Every precinct has a stale correction, and every total follows one that's held or was rejected.
publish_precincts(1, 50, 90, correction=correction_at(1))
publish_totals(5, 121, 90, max_ballots=200)
run("poll", ".")
assert run("holds", ".").count("follows a doubted total") == 510
expect_first_contest(900_000, 800_000, unbeatable=False)
with open("map.json") as file:
    counties = [county for contest in json.load(file)["contests"] for county in contest["counties"]]
assert all("outdated_figures" in county["cautions"] for county in counties)

# The stale corrections still give a caution when it's the precincts that are on the map.
run("set-aside", ".", "c0", "--allow-fall")
assert run("holds", ".").count("its county's totals are set aside") == 19
with open("map.json") as file:
    largest = [contest["counties"][0] for contest in json.load(file)["contests"]]
assert all(len(county["reports"]) == 5000 for county in largest)
assert all("outdated_figures" in county["cautions"] for county in largest)

# A length that no feed could have only costs that server's poll.
publish_totals(6, 121, 90, max_ballots=200)
stated_lengths["/state"] = 99_999_999_999_999
run("poll", ".", exit_code=1)
expect_first_contest(900_000, 800_000, unbeatable=False)
with open("map.json") as file:
    failed = [each["source"] for each in json.load(file)["servers"] if each["error"]]
assert failed == ["state"], failed

# On a new night, every county falls behind its precincts, and then behind its totals.
os.remove("desk.bin")
stated_lengths.clear()
publish_precincts(1, 60, 40)
publish_totals(2, 61, 40, max_ballots=200)
run("poll", ".")
assert run("catch-up", ".") == "Nothing is waiting.\n"

in_order = [(contest, "c0") for contest in CONTESTS]
in_order += [(contest, county) for contest in CONTESTS for county in SIZES if county != "c0"]
publish("/county", [
    row("precinct", contest, county, 3, id=name, **counts(70, 60))
    for contest, county in in_order for name in PRECINCTS[county][1:]
])
run("poll", ".")
assert run("catch-up", ".").splitlines() == [
    f"{contest}, {county}: totals set aside, {29 * SIZES[county] - 30} added"
    for contest, county in in_order
]
expect_first_contest(699_490, 598_980, unbeatable=False)

publish_totals(4, 120, 70, max_ballots=200)
run("poll", ".")
assert run("catch-up", ".").splitlines() == [
    f"{contest}, {county}: totals restored, {60 * SIZES[county] + 30} added"
    for contest, county in in_order
]
expect_first_contest(1_200_000, 700_000, unbeatable=True)

# Every total is corrected 20 times, and no precinct has that yet, so none may take its place.
publish("/state", [
    row("total", contest, county, minute, correction=correction_at(minute),
        includes={"precincts": PRECINCTS[county], "mail_batches": []},
        **counts((120 - minute) * SIZES[county], 70 * SIZES[county]))
    for contest, county in in_order for minute in range(5, 25)
])
run("poll", ".")
publish("/county", [
    row("precinct", contest, county, 30, id=name, **counts(120, 80))
    for contest, county in in_order for name in PRECINCTS[county][1:]
])
run("poll", ".")
assert run("catch-up", "--allow-fall", ".", exit_code=1) == ""
expect_first_contest(960_000, 700_000, unbeatable=False)

# The precincts take over by themselves, with a caution until they carry a later correction.
publish_precincts(31, 120, 80)
run("poll", ".")
expect_first_contest(1_200_000, 800_000, unbeatable=False)
publish_precincts(32, 96, 80, correction=correction_at(32))
run("poll", ".")
expect_first_contest(960_000, 800_000, unbeatable=False)
with open("map.json") as file:
    assert all(contest["cautions"] == [] for contest in json.load(file)["contests"])

#!/usr/bin/env python3
# A large night that ends with every precinct and total held. Each step goes on from the last.
from large_state import (
    CONTESTS, correction_at, expect_first_contest, open_newsroom, publish_precincts, publish_totals,
    run, stated_lengths, statuses, written_map,
)


def count_votes():
    publish_precincts(1, 60, 40)
    publish_totals(2, 60, 40, max_ballots=200)
    run("poll", ".")
    expect_first_contest(600_000, 400_000, unbeatable=False)

    run("poll", ".")
    assert statuses == [200, 200, 304, 304], statuses

    publish_totals(3, 120, 70, max_ballots=200)
    run("poll", ".")
    expect_first_contest(1_200_000, 700_000, unbeatable=True)


def switch_largest_county():
    # The largest county goes back to its precincts, and then to its totals again.
    assert run("behind", ".") == "Nothing is waiting.\n"
    run("set-aside", ".", "c0", exit_code=1)
    assert run("set-aside", "--allow-fall", ".", "c0").count("c0: totals set aside\n") == 10
    expect_first_contest(900_000, 550_000, unbeatable=False)
    assert run("behind", ".").splitlines() == [
        f"{contest}, c0: 450000 waiting, totals set aside" for contest in CONTESTS
    ]
    assert run("restore", "--contest", "race0", ".", "c0") == "race0, c0: totals restored\n"
    expect_first_contest(1_200_000, 700_000, unbeatable=True)
    run("restore", ".", "c0")


def hold_every_precinct():
    publish_precincts(4, 5000, 70)
    assert run("poll", ".") == "100,000 reports are held.\n"
    assert run("holds", ".").count("\n") == 300_000
    run("reject", ".", "1")
    run("approve", ".", "100000")
    expect_first_contest(1_200_000, 700_000, unbeatable=False)


def hold_every_total_on_the_map():
    # Late precincts have more votes for Birch than the totals do, so all 510 of those are held too.
    publish_precincts(2, 60, 90)
    assert run("poll", ".") == "100,508 reports are held.\n"
    listing = run("holds", ".")
    assert listing.count("on the map now") == listing.count("  parts: ") == 510
    assert listing.count("in 5,000 of 5,000 parts") == 10
    run("reject", ".", "100001")
    expect_first_contest(900_000, 800_000, unbeatable=False)


def send_stale_corrections():
    # Every precinct has a stale correction, and every total follows a held or rejected one.
    publish_precincts(1, 50, 90, correction=correction_at(1))
    publish_totals(5, 121, 90, max_ballots=200)
    run("poll", ".")
    assert run("holds", ".").count("follows a doubted total") == 510
    expect_first_contest(900_000, 800_000, unbeatable=False)
    counties = [county for contest in written_map()["contests"] for county in contest["counties"]]
    assert all("outdated_figures" in county["cautions"] for county in counties)


def set_largest_county_aside():
    # The stale corrections still give a caution when it's the precincts that are on the map.
    run("set-aside", ".", "c0", "--allow-fall")
    assert run("holds", ".").count("its county's totals are set aside") == 19
    largest = [contest["counties"][0] for contest in written_map()["contests"]]
    assert all(len(county["reports"]) == 5000 for county in largest)
    assert all("outdated_figures" in county["cautions"] for county in largest)


def state_an_impossible_length():
    # A length that no feed could have only costs that server's poll.
    publish_totals(6, 121, 90, max_ballots=200)
    stated_lengths["/state"] = 99_999_999_999_999
    run("poll", ".", exit_code=1)
    expect_first_contest(900_000, 800_000, unbeatable=False)
    failed = [each["source"] for each in written_map()["servers"] if each["error"]]
    assert failed == ["state"], failed


open_newsroom()
count_votes()
switch_largest_county()
hold_every_precinct()
hold_every_total_on_the_map()
send_stale_corrections()
set_largest_county_aside()
state_an_impossible_length()

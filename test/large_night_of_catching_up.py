#!/usr/bin/env python3
# A large night on which every county falls behind its precincts, and then behind its totals. Each
# step goes on from the last.
from large_state import (
    CONTESTS, PRECINCTS, SIZES, correction_at, counts, expect_first_contest, open_newsroom, publish,
    publish_precincts, publish_totals, row, run, written_map,
)

# In the order that catch-up prints them, with the largest county first.
RACES = [(contest, "c0") for contest in CONTESTS]
RACES += [(contest, county) for contest in CONTESTS for county in SIZES if county != "c0"]


def publish_all_but_first_precincts(minute, ash, birch):
    publish("/county", [
        row("precinct", contest, county, minute, id=name, **counts(ash, birch))
        for contest, county in RACES for name in PRECINCTS[county][1:]
    ])


def start_on_totals():
    publish_precincts(1, 60, 40)
    publish_totals(2, 61, 40, max_ballots=200)
    run("poll", ".")
    assert run("catch-up", ".") == "Nothing is waiting.\n"


def catch_up_with_precincts():
    publish_all_but_first_precincts(3, 70, 60)
    run("poll", ".")
    assert run("catch-up", ".").splitlines() == [
        f"{contest}, {county}: totals set aside, {29 * SIZES[county] - 30} added"
        for contest, county in RACES
    ]
    expect_first_contest(699_490, 598_980, unbeatable=False)


def catch_up_with_totals():
    publish_totals(4, 120, 70, max_ballots=200)
    run("poll", ".")
    assert run("catch-up", ".").splitlines() == [
        f"{contest}, {county}: totals restored, {60 * SIZES[county] + 30} added"
        for contest, county in RACES
    ]
    expect_first_contest(1_200_000, 700_000, unbeatable=True)


def correct_every_total():
    # Every total is corrected 20 times, and no precinct has that yet, so none may take its place.
    publish("/state", [
        row("total", contest, county, minute, correction=correction_at(minute),
            includes={"precincts": PRECINCTS[county], "mail_batches": []},
            **counts((120 - minute) * SIZES[county], 70 * SIZES[county]))
        for contest, county in RACES for minute in range(5, 25)
    ])
    run("poll", ".")
    publish_all_but_first_precincts(30, 120, 80)
    run("poll", ".")
    assert run("catch-up", "--allow-fall", ".", exit_code=1) == ""
    expect_first_contest(960_000, 700_000, unbeatable=False)


def let_precincts_take_over():
    # The precincts take over by themselves, with a caution until they carry a later correction.
    publish_precincts(31, 120, 80)
    run("poll", ".")
    expect_first_contest(1_200_000, 800_000, unbeatable=False)
    publish_precincts(32, 96, 80, correction=correction_at(32))
    run("poll", ".")
    expect_first_contest(960_000, 800_000, unbeatable=False)
    assert all(contest["cautions"] == [] for contest in written_map()["contests"])


open_newsroom()
start_on_totals()
catch_up_with_precincts()
catch_up_with_totals()
correct_every_total()
let_precincts_take_over()

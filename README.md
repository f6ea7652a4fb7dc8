# Election Night Table

Polls a state server and a county server, chooses a consistent set of their precinct figures, county totals and mail batches, and writes map data with margins, source times and limits on the uncounted ballots. It follows declared corrections, ignores stale copies, and holds suspicious jumps for an editor.

## Try it

    stet build    # writes tmp/main
    timeout 60 python3 -m http.server 8000 --bind 127.0.0.1 --directory demo/feeds &
    export STATE_URL=http://127.0.0.1:8000/state.json COUNTY_URL=http://127.0.0.1:8000/county.json
    cp -r demo/night tmp/night; sleep 1

    tmp/main poll tmp/night         # 1 report is held.
    tmp/main holds tmp/night        # Hold 1: harbormaster, alder, precinct Orchard: it adds more ...
    tmp/main approve tmp/night 1    # Ash now leads by 1,020, with at most 545 left: unbeatable.
    python3 -m json.tool tmp/night/map.json

| Command | What it does |
|-|-|
| `poll FOLDER` | Fetches both feeds with conditional requests, and writes the map. With `--every 30s`, it keeps polling. |
| `holds FOLDER` | Lists the held reports, each beside the accepted one. |
| `approve FOLDER ID`, `reject FOLDER ID` | Decides on a held report, and writes the map. A poller may be running meanwhile. |

The exit code is 1 if a server failed or a report was refused (the map is still written), or if a hold can't be decided on. It's 2 if a setting or a file can't be used.

A jump inside a total can't be seen until the precinct's own report arrives, so until then the total may be on the map and support the mark `unbeatable`. If that report is then held, or the precincts and batches come to more than the total, the total gets a hold of its own. It stays on the map with a caution. Approving it keeps it there, and rejecting it puts the county back on its accepted precincts and batches.

## The folder

- **election.json** is yours: the counties, their precincts and the contests, as in [demo/night](demo/night/election.json). `max_jump` is the most ballots that one report may add without an editor.
- **desk.bin** has the reports and decisions so far.
- **map.json** has the state of each server, and for each contest and each of its counties:

| Field | Meaning |
|-|-|
| `ballots`, `votes` | What's counted in the reports that were chosen. A county lists them in `reports`, each with its source and time. |
| `leader`, `margin`, `margin_points` | The lead over the runner-up, in votes and in percentage points. A tie has no leader. |
| `oldest_as_of`, `newest_as_of` | The range of those reports' times. |
| `uncounted_at_most` | The county's `limit` less its `ballots`, summed for a contest. It's null if any county's isn't known. |
| `cautions` | `held_report`, `refused_report`, or `outdated_figures` if a correction can't be shown yet. |
| `unbeatable` | For a contest: `margin` exceeds `uncounted_at_most`, and there are no cautions. |

## The feeds

Both servers send `{"election": ID, "reports": [...]}`, as in [demo/feeds](demo/feeds). Every report has a `contest`, a `county`, a `kind` and `as_of`. That's when the election office had those figures, so a server that copies a report has to keep it.

| `kind` | Its other fields |
|-|-|
| `precinct`, `mail_batch` | `id`, and the `ballots` and `votes` counted there so far. No ballot is in two of these. |
| `total` | `ballots`, `votes`, and `includes`, which lists the `precincts` and `mail_batches` that are in it. |
| `limit` | `max_ballots`: the most ballots that the county can have in this contest, counted or not. |

A corrected report has `"correction": {"at": TIME, "reason": TEXT}`. Later reports keep carrying it, as do totals that include it. [NOTES.md](NOTES.md) says which reports are held, and how the set is chosen.

## What's proved, and what's only tested

Proved:
- No precinct or mail batch is in two of the reports chosen for a county, and none with an accepted report of its own is left out. Each choice's votes are added up from just those reports.
- In a county's returns, an accepted report is never replaced by an older one, and never lost, except for a total that an editor rejects. The step that puts a total on the map never displaces a newer report.
- A precinct's or a batch's report gets past review only if it adds no more ballots than allowed, and lowers no count without a new correction.
- If a contest is marked unbeatable, its figures have a known limit, and the leader stays ahead even if that many ballots all go to one rival. A known limit is the sum, over every county, of its stated limit less the ballots chosen. The servers' limits are taken on trust.
- A contest isn't marked unbeatable while a total on its map is held. No poll ends that hold while the total stays on the map, and rejecting it takes the total off at once. A report that's offered with rejected figures isn't accepted.
- A change writes the map only after the save of the desk has succeeded.

Only tested:
- Reading the feeds, conditional requests, gathering each contest's counties, and copying the figures into map.json.
- Reviewing totals and limits, going back from a total to its precincts, an editor's other decisions, and the other cautions. Random nights with late and reordered reports are compared with a model of the true count.
- Which totals on the map get a hold, and that a rejected one stays off through later polls. Random nights with wrong figures and an editor are checked after every step.
- Crashes, power cuts, failing servers and commands that run at once, in simulation.
- A state with 10,000 precincts and 10 contests, where a poll takes about a second and 200 MB.

# Election Night Table

Polls a state server and a county server, chooses a consistent set of their precinct figures, county totals and mail batches, and writes map data with margins, source times and limits on the uncounted ballots. It follows declared corrections, ignores stale copies, and holds suspicious jumps for an editor.

## Try it

    stet build    # writes tmp/main
    timeout 60 python3 -m http.server 8000 --bind 127.0.0.1 --directory demo/feeds &
    export STATE_URL=http://127.0.0.1:8000/state.json COUNTY_URL=http://127.0.0.1:8000/county.json
    cp -r demo/night tmp/night; sleep 1

    tmp/main poll tmp/night         # 1 report is held.
    tmp/main holds tmp/night        # Hold 1: harbormaster, alder, precinct Orchard: it adds more ...
    tmp/main approve tmp/night 1    # Ash now leads by 1,020, with at most 545 left: unbeatable.
    python3 -m json.tool tmp/night/map.json

| Command | What it does |
|-|-|
| `poll FOLDER` | Fetches both feeds with conditional requests, and writes the map. With `--every 30s`, it keeps polling. |
| `holds FOLDER` | Lists the held reports, each beside the accepted one. A total also has a `parts:` line, with the sum, number and times of its accepted precincts and batches. For a total on the map, that replaces the `accepted:` line. |
| `approve FOLDER ID`, `reject FOLDER ID` | Decides on a held report, and writes the map. A poller may be running meanwhile. |
| `behind FOLDER` | Lists each contest and county that has ballots waiting or is set aside, with the most waiting first. |
| `set-aside FOLDER COUNTY`, `restore FOLDER COUNTY` | Runs a county on its precincts and batches, or on its totals again, and writes the map. It applies to all the county's contests, or to one with `--contest ID`. A poller may be running meanwhile. |
| `catch-up FOLDER` | Switches each contest and county that has ballots waiting, either way, and writes the map. It prints the ballots that each switch added, in `behind`'s order. A poller may be running meanwhile. |

The exit code is 1 if a server failed or a report was refused (the map is still written), or if a hold can't be decided on or a switch is refused or skipped. It's 2 if a setting or a file can't be used.

A jump inside a total can't be seen until the precinct's own report arrives, so until then the total may be on the map and support the mark `unbeatable`. If that report is then held, or the precincts and batches come to more than the total, the total gets a hold of its own. Only reports dated no later than the total count for this. The total stays on the map with a caution. Approving it keeps it there, and rejecting it puts the county back on its accepted precincts and batches. A total that may still have a precinct's typo is held even after the county has mended that precinct.

While a total is held on the map, and after you reject any total, the totals that follow it are held too, unless their precincts and batches add up to them or they repeat the total on the map. A rejection counts until a total that's no older is accepted or approved. A rejected limit is held again if it's higher than the accepted one and comes with a later time. A correction that arrives after a newer report without it stays off the map, but gives a caution. That goes for a limit's too, and a later limit that lacks the accepted one's correction is held.

A total that leaves out a precinct or batch of the last one is held, even if it's corrected.

A total doesn't say which precinct was corrected. So after a corrected total, even a stale one, its precincts and batches give a caution whenever they're on the map themselves, until the feeds show that they have the correction or you approve a total without it.

## Setting a county's totals aside

If the state stops, its last total can hide newer precincts all night. `behind` shows where, and `set-aside` puts the county on all its accepted precincts and batches (its parts) until you `restore` it. Its totals are still accepted, held and chosen out of sight, so restoring gives the map that you'd have had anyway.

- Nothing is switched if the county's ballots or a choice's votes would fall in any of the contests, unless you give `--allow-fall`. Even then, a total can't be restored in place of a newer report.
- A total's hold gives no caution meanwhile, and `poll` doesn't count it. `holds` still lists it, and you can decide on it.
- A total can still show that the limit is too low, or that the parts are outdated. [NOTES.md](NOTES.md) says when.

`catch-up` makes every switch that adds ballots: it sets the totals aside, or restores them if they're set aside already. It skips a contest in a county if a choice's votes would fall there, unless you give `--allow-fall`, and always if:
- a total would take the place of a newer report;
- its total is held on the map, or would be once restored; or
- the county would then have `outdated_figures`.

It names those on standard error, and still switches the rest. In the last two cases, you can still use `set-aside` or `restore`.

## The folder

- **election.json** is yours: the counties, their precincts and the contests, as in [demo/night](demo/night/election.json). `max_jump` is the most ballots that one report may add without an editor.
- **desk.bin** has the reports and decisions so far.
- **map.json** has the state of each server, and for each contest and each of its counties:

| Field | Meaning |
|-|-|
| `ballots`, `votes` | What's counted in the reports that were chosen. A county lists them in `reports`, each with its source and time. |
| `leader`, `margin`, `margin_points` | The lead over the runner-up, in votes and in percentage points. A tie has no leader. |
| `oldest_as_of`, `newest_as_of` | The range of those reports' times. |
| `uncounted_at_most` | The county's `limit` less its `ballots`, summed for a contest. It's null if any county's isn't known, or its reports show that the limit is too low. |
| `cautions` | `held_report`, `refused_report`, or `outdated_figures` if a correction can't be shown yet. |
| `unbeatable` | For a contest: `margin` exceeds `uncounted_at_most`, and there are no cautions. |
| `totals_set_aside` | For a county: it's running on its parts. This isn't a caution. |
| `ballots_waiting` | How many more ballots a county would show if it were switched, or else 0, summed for a contest. The switch may still be refused. This isn't a caution either. |

## The feeds

Both servers send `{"election": ID, "reports": [...]}`, as in [demo/feeds](demo/feeds). Every report has a `contest`, a `county`, a `kind` and `as_of`. That's when the election office had those figures, so a server that copies a report has to keep it.

| `kind` | Its other fields |
|-|-|
| `precinct`, `mail_batch` | `id`, and the `ballots` and `votes` counted there so far. No ballot is in two of these. |
| `total` | `ballots`, `votes`, and `includes`, which lists the `precincts` and `mail_batches` that are in it. |
| `limit` | `max_ballots`: the most ballots that the county can have in this contest, counted or not. |

A corrected report has `"correction": {"at": TIME, "reason": TEXT}`. Later reports keep carrying it, as do totals that include it. [NOTES.md](NOTES.md) says which reports are held, and how the set is chosen.

## Limits

Each of these can leave a wrong figure or a wrong mark, with no caution. [REVIEWS.md](REVIEWS.md) has a night for most of them.

Jumps and typos:
- The servers' limits on the ballots are taken on trust, and a mistake that adds no more than `max_jump` isn't a jump.
- `max_jump` bounds a report, and not a poll. If one feed has four reports for a precinct, each adding 1,500, the map can rise by 6,000 with no hold.
- A precinct's typo that's first seen after its mend casts no doubt on any total. Nor does one that's dated just after the total, even if you reject it.
- A total isn't held for following one that was doubted only later, even in the same poll.
- If two suspicious reports for one thing have the same time, only the first is held. You aren't shown the other before you approve it.
- Precincts that contradict a total with the same time replace it with no hold, if they come in a later poll and add up to more.
- A total that was held on arrival doesn't stop `catch-up` from setting its county's totals aside, and its hold then gives no caution.

Corrections:
- When precincts take over from a total, one precinct's correction lets the county fall by any amount, even if the fall is in another precinct.
- A total names only its latest correction. If that one is in a precinct on the map, an earlier one that no total brought is noticed only if the counts give it away.
- A correction with the same time as a report that you approved is dropped, whether it's to a precinct, a batch, a total or a limit.
- If a correction is held, and a newer report without it ends that hold, there's no caution until a server sends the correction again. A server that answers 304 doesn't count as sending it, so that can last as long as its feed is unchanged.
- If a held correction gives way to a held typo, rejecting the typo forgets the correction too.
- An earlier release didn't keep a corrected total that was stale or has been replaced. On a desk that it saved, that total's precincts give no caution until a server sends it again.

Feeds and files:
- A batch that the servers name differently is counted twice.
- A report with a mistyped contest id is skipped in silence, even if it's a correction.
- If a batch on the map is always newer than the totals that include it, they all wait. The county can then be frozen while `behind` and `catch-up` say that nothing is waiting.
- A total counts all its precincts in `precincts_reporting`, even an opening total of zeros. That one also hides their own reports, like any other total.
- A refusal's caution ends with the server's next clean feed, even if that's an old copy from a cache.
- A feed of over 256 MiB counts as a failed poll. After any failed poll, the map keeps that server's earlier figures, and shows its error.
- A poll that's under way when you change election.json writes the map from the old one, until the next poll.
- desk.bin has no checksum, so a flipped bit can change a count unnoticed.

These give a caution, which may keep the mark off a safe lead:
- A total that lacks one of its precincts' corrections can stay on the map, with `outdated_figures` and no hold. If the state never carries corrections, that lasts until the precincts take over.
- While totals are set aside, a part has to carry the very correction that the total has. If one precinct was corrected twice and the total has only the first, `outdated_figures` may be needless.
- With true feeds, the caution that a total's correction gives on its precincts may be needless too, if a precinct's report is missing or it was corrected twice. That's so whether or not totals are set aside.
- A total that's held as a jump stays held while its server answers 304, even once its parts add up to it.

## What's proved, and what's only tested

The numbers are those of the rules in [NOTES.md](NOTES.md). The proofs begin with the reports that were read from the feeds and from desk.bin, and end with the data that's then written as JSON. They don't rule out a panic. A "part" is a precinct or a mail batch.

Rules 2, 3, 4, 7 and 10 are proved of the map as it would be with no totals set aside. They don't cover a switch: `set-aside` and `catch-up` can put older precincts in place of a newer total, though `catch-up` never leaves outdated figures that way (17).

Proved:
- **Nothing counts twice (1).** No precinct or mail batch is in two of the reports chosen for a county, and none with an accepted report of its own is left out. The ballots and votes are added up from just those reports. This goes by the names in the feeds, so a batch that the servers name differently is counted twice.
- **Nothing newer is lost (2).** No poll or decision loses a county's returns, or replaces an accepted report by an older one. Only an editor can take back a total.
  - Each report goes to its own contest and county. It's accepted or held there, unless its figures were rejected, or one with the same time or a later one was accepted or held first. In those cases it may be dropped, even if it's a correction.
  - A report that was held on arrival gives way only to an editor, a later report, or its own figures.
  - A total never displaces a newer report. Unless it's rejected, it gives way to its parts only if they add up to it exactly or are no older.
- **When a count may fall (3).** A poll lowers a county's counts only if it accepts a correction, or if a total is replaced after one of its parts was corrected or approved. What replaces it then is its parts, or a total that's exactly their sum.
  - In such a poll, the county may fall by any amount. A part's own count still falls only by its own correction.
  - This assumes that desk.bin is as the program left it.
- **When a count may jump (4).** Without an editor, a part's ballots and votes rise by no more than `max_jump`. So do a total's, unless it's exactly the sum of its accepted parts.
  - A total is measured from the reports that it would displace. It may also be measured from the last accepted total, if none of its parts has been corrected or approved since.
  - The check on a limit catches any fall of more than `max_jump`, and any limit that lacks the last one's correction. That each new limit is checked against the accepted one is only tested.
  - These bound each report, and not a whole poll. Several steps can reach the map together, as when a total gives way to its parts.
  - After each poll and decision, a total on the map is held if one of its parts has a held report, or its parts come to more than it. Only reports dated no later than the total count, and NOTES.md gives the exceptions after a correction or an approval.
  - The only other ground for a new hold on it is a part's suspect figures. Keeping track of those is only tested.
- **The mark (5).** A contest's ballots and votes are the sums over all its counties. A known `uncounted_at_most` is the sum of all their stated limits, less those ballots. The servers' limits are taken on trust.
  - A contest is marked just when it has no caution and its margin exceeds a known `uncounted_at_most`. The leader then stays ahead even if all those ballots go to one rival.
  - It has a caution just when one of its counties has a hold or outdated figures, or a server's latest feed had a refused report for it. The hold of a total that's set aside doesn't count.
  - A total on the map is outdated if it lacks a part's correction, unless an editor has approved a total since. It's also outdated if a newer total that corrects it, or was approved, has to wait.
  - It isn't proved that every correction is shown or gives a caution. [Limits](#limits) has ways in which one doesn't, and the mark is wrong.
- **Saving (6).** Only one function writes files. It takes the lock before it reads the desk, saves a desk that keeps the reports as in (2), and writes the map only after that save has succeeded. That it keeps the lock until then is only tested.
- **A held total (7).** Its hold lasts through any poll or decision that leaves the same figures on the map, unless an editor decides on it or approves a copy of it. This ends once other figures have taken their place.
- **A rejected total (8).** Rejecting a total takes its figures off the map at once, even an earlier copy of them. No poll or decision brings them back, except their own approval. The same goes for any other rejected report, unless an earlier copy had been accepted. Figures that differ by one vote count as new.
- **The totals after a doubted one (10).** While a total is held on the map or its rejection counts, an arriving total that's no older is accepted only if it's the sum of its accepted parts or has the figures of the total on the map. Any total's rejection counts until a total that's no older is accepted or approved. This is proved of each report and each decision.
- **A higher limit.** One that's later and higher than the accepted one is accepted or held, unless a limit that's no older is held already, or it was rejected with that time or a later one. Recording the time of a rejection is only tested.
- **A stale correction (11).** Once it's remembered, no poll forgets it, except for a later correction to the same thing. Until it's overruled, the contest has a caution whenever a report on the map that it bears on lacks it. A limit's gives one whenever the accepted limit lacks it. Which corrections are remembered, which reports count as lacking one, and which approvals overrule it, are only tested.
- **A total's correction (11).** It's remembered when a poll accepts its total. While it stands, the county has a caution whenever one of its first total's parts is on the map, with totals set aside or not.
  - It stops standing only in the five ways that NOTES.md gives, or if its first total is rejected. This is proved of each report, of the check that ends a poll, and of each decision. In the proof, parts that add up to a total needn't all have reported.
  - It's only tested that a stale or an approved total's correction is remembered, that one does end when it should and stays ended, and what's recalled when desk.bin is read.
- **A total keeps its parts (18).** No poll accepts a total that leaves out a precinct or batch of the last accepted one, unless that one has been rejected. That a part with no report of its own stays on the map through every poll is only tested.
- **Totals that are set aside (13).** The county shows no total, and its ballots and votes are exactly the sum of its accepted parts. Its `uncounted_at_most` is known just when there's a limit that covers them, and also covers the latest accepted total together with the parts outside it. It's outdated in just the ways that NOTES.md gives. No poll, and no decision on a hold, switches it.
- **A switch (14).** A `set-aside` or a `restore` is made in all its contests or none, and changes nothing else on the desk. It's refused just when a count would fall without `--allow-fall`, or a total would take the place of a newer part. A county's `ballots_waiting` is what a switch would add to its ballots, or else 0.
- **Catching up (15, 16, 17).** It lowers no county's ballots, nor a choice's votes without `--allow-fall`. Each number that it reports is what that county gained in that contest. No county that it switches is then outdated, or has a total that's held on the map or would be once restored. Apart from those, it switches just the contests and counties that have ballots waiting and whose own switch wouldn't be refused, and reports the others with ballots waiting as skipped. It changes nothing else on the desk, updates the folder at most once, and calls no server.

Only tested:
- That later polls and decisions go just as they would have with no switch (14), and that a county that's set aside falls only by a correction or an approval (3). Random nights are compared with a twin that's never switched.
- Reading the command line, and passing its choices, such as `--allow-fall`, to the proved code.
- What `catch-up` prints from its report: the wording, the order, one line for each switch, the reason for a skip, and the exit code.
- Which contests a `set-aside` or a `restore` applies to, the list from `behind`, a contest's sum of `ballots_waiting`, and the number of holds that `poll` prints.
- Reading the feeds and refusing their bad reports, conditional requests, and choosing the `max_jump` for a report's county and kind.
- That a precinct's held or rejected typo doesn't get in with a total (4), the other reasons for a hold, that a fair report isn't held, that an approved fall is shown or has a caution, and that holds have ids of their own.
- With no totals set aside: the other ways to be outdated, and that `uncounted_at_most` is known when it should be, and unknown when reports that aren't on the map break the limit.
- The list of holds, and working out the rejections that count in a desk that an earlier release saved.
- Encoding desk.bin and map.json, and the map's other fields, such as its times and its lists of counties and reports.
- That honest servers get no total held (9) and no caution from a stale report (12), and that the map ends at the true count. Random nights with late and reordered reports are compared with a model. Others, with wrong figures and an editor, check the holds and the map's counts after every step.
- Crashes, power cuts, failing servers and commands that run at once, in simulation (6, 16).
- A state with 10,000 precincts and 10 contests, where a poll takes about a second and up to 290 MB. One that brings 20 corrected totals for every county takes about 4 seconds and 630 MB, and later ones up to 400 MB.

Checked at run time: when desk.bin is read, each report has to be filed under its own precinct, batch or kind, the total on the map can't be newer than the latest accepted one, and the names have to fit election.json. Otherwise the command refuses to run.

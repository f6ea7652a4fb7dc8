# Election Night Table

On election night, a newsroom gets its returns from a state server and a county server. The two update at different times, overlap, and sometimes make mistakes. This program polls both, chooses a set of their reports that counts no ballot twice, and writes the data for an election map. It follows declared corrections, ignores stale copies, and asks an editor about figures that look wrong. It also says when the remaining ballots can't change a lead.

## The words it uses

- A **part** is a precinct, or a batch of mail ballots that's counted separately. No ballot is in two parts.
- A **total** is a county's sum of some of its parts. It lists which parts it includes.
- A **limit** is the most ballots that a county can have in a contest, counted or not.
- A **report** is what a server says about one part, total or limit in one contest, as of a certain time. The program **accepts** a report if nothing looks wrong with it. A report is **stale** if a newer one for the same thing has been accepted.
- A **correction** is a server's statement that earlier figures were wrong. It lets a count fall.
- A **hold** is a report that waits for an editor to approve or reject it. The usual reason is a **jump**, which means that it adds more ballots than you've allowed one report to add.
- A **caution** is a warning on the map that a contest's figures may be wrong.
- The **mark** `unbeatable` says that a lead is larger than all the ballots that can still be uncounted. A contest with a caution is never marked.

## Running a night

A night lives in a folder, which starts with just your election.json. The environment variables `STATE_URL` and `COUNTY_URL` give the addresses of the two feeds.

To try it, run these commands from the top of this project. They build the program, serve two sample feeds for ten minutes, and make a folder for the night.

```sh
stet build
timeout 600 python3 -m http.server 8000 --bind 127.0.0.1 --directory demo/feeds 2>/dev/null &
export STATE_URL=http://127.0.0.1:8000/state.json COUNTY_URL=http://127.0.0.1:8000/county.json
rm -rf tmp/night; cp -r demo/night tmp/night; sleep 1
```

Now poll the servers. One precinct reports 1,900 ballots at once, and the demo allows 1,500, so that report is held. Once you approve it, Ash leads by 1,020 votes with at most 545 ballots left, and is marked.

```console
$ tmp/main poll tmp/night
1 report is held.
$ tmp/main holds tmp/night
Hold 1: harbormaster, alder, precinct Orchard: it adds more than one report may
  held:     1900 ballots, ash 1300, birch 600, from the county as of 2026-11-04T03:45:00.000Z
  accepted: nothing
$ tmp/main approve tmp/night 1
Hold 1 is approved.
$ python3 -m json.tool tmp/night/map.json | grep -E -m 4 '"(leader|margin|uncounted_at_most|unbeatable)"'
            "leader": "ash",
            "margin": 1020,
            "uncounted_at_most": 545,
            "unbeatable": true,
```

On a real night, leave `poll FOLDER --every 30s` running. You can use any other command while it runs.

| Command | What it does |
|-|-|
| `poll FOLDER` | Fetches each feed if it has changed, and writes the map. With `--every 30s`, it keeps polling. |
| `holds FOLDER` | Lists the held reports, each beside the accepted one. A total also has a `parts:` line, with the sum, number and times of its accepted parts. For a total that's on the map, that replaces the `accepted:` line. |
| `approve FOLDER ID`, `reject FOLDER ID` | Decides on a held report, and writes the map. |
| `behind FOLDER` | Lists each contest and county where a switch would show more ballots, or whose totals are set aside. Those with the most ballots waiting come first. |
| `set-aside FOLDER COUNTY`, `restore FOLDER COUNTY` | Switches a county to its parts alone, or back to its totals, and writes the map. It applies to all the county's contests, or to one with `--contest ID`. |
| `catch-up FOLDER` | Makes each such switch that would show more ballots, and writes the map. It prints the ballots that each switch added, in `behind`'s order. |

The exit code is 1 if a server failed or a report couldn't be used, and the map is then still written. It's also 1 if a hold can't be decided on, or a switch is refused or skipped. It's 2 if a setting or a file can't be used.

## What an editor needs to know

This is enough for most decisions. [NOTES.md](NOTES.md) has the exact conditions and their exceptions.

**Most held reports stay off the map until you approve them.** `holds` gives the reason for each. If you reject one, its figures are ignored from then on, though you can still approve its id until a newer report has been accepted. A hold can also end by itself, as when a newer report is accepted.

**A total can be held while it's on the map.** A jump inside a total can't be seen until the precinct's own report arrives, so until then the total may be on the map and support the mark. If that report is then held, or the parts come to more than the total, the total gets a hold of its own. It stays on the map with a caution. Approving it keeps it there, and rejecting it puts the county back on its accepted parts.

**A mistake can live on in later totals.** So a total that may still have a precinct's typo is held, even after the county has fixed that precinct. A total is called **doubted** while it's held on the map, or after you've rejected it. The totals that follow a doubted one are held too, unless their parts add up to them or they repeat the total on the map. A total that leaves out a part of the last one is also held, even if it's corrected.

**A limit that you rejected can come back.** It's held again if it's higher than the accepted limit and comes with a later time, since the county may really have raised it.

**A correction that can't be shown yet gives the caution `outdated_figures`.** That happens when a correction to a part, a total or a limit arrives after a newer report that lacks it. It also happens after a corrected total, which doesn't say which part was corrected. That total's parts then give the caution whenever they're on the map themselves, until the feeds show that they have the correction or you approve a total without it.

## Setting a county's totals aside

If the state stops updating, its last total can hide newer precincts all night. `behind` shows where that's happening, and `set-aside` puts the county on all its accepted parts until you `restore` it. Its totals are still accepted, held and chosen out of sight, so restoring gives the map that you'd have had anyway.

- Nothing is switched if the county's ballots or a choice's votes would fall in any of the contests, unless you give `--allow-fall`. Even then, a total can't be restored in place of a newer report.
- A total's hold gives no caution meanwhile, and `poll` doesn't count it. `holds` still lists it as set aside, and you can decide on it.
- A total can still show that the limit is too low, or that the parts are outdated. [NOTES.md](NOTES.md) says when.

`catch-up` makes every switch that adds ballots. It sets the totals aside, or restores them if they're set aside already. It skips a contest in a county if a choice's votes would fall there, unless you give `--allow-fall`. It always skips one if:
- a total would take the place of a newer report;
- its total is held on the map, or would be once restored; or
- the county would then have `outdated_figures`.

It names those on standard error, and still switches the rest. In the last two cases, you can still use `set-aside` or `restore`.

## The folder

- **election.json** is yours to write, as in [demo/night](demo/night/election.json). It lists the counties, their precincts and the contests. A county's `max_jump` is the most ballots that one report of each kind may add without an editor.
- **desk.bin** is where the program saves the reports and decisions so far.
- **map.json** is the result.

## The map

At the top, map.json has the id of the `election`, the time when it was written in `written_at`, and the lists `servers` and `contests`. All its times are in UTC.

Each server that has been polled has these fields:

| Field | Meaning |
|-|-|
| `source` | This is `state` or `county`. |
| `answered_at` | This is when it last sent a usable feed, or said that its feed hadn't changed. It's null if it never has. |
| `error` | This says why its latest poll failed. It's null if that poll worked. |
| `refused` | This has a message for each report in its latest feed that couldn't be used. |

A contest and each of its counties have these:

| Field | Meaning |
|-|-|
| `id`, `name` | These come from election.json. |
| `ballots`, `votes` | These are the ballots, and each choice's votes, in the reports that were chosen. |
| `leader` | This is the id of the choice with the most votes. It's null in a tie, and before the first vote. |
| `margin`, `margin_points` | These are the lead over the runner-up, in votes and as a percentage of all the votes. Both are 0 in a tie, and `margin_points` is null before the first vote. |
| `uncounted_at_most` | This is a county's limit less its `ballots`, and the sum of those for a contest. It's null if any county has no limit, or has reports which show that its limit is too low. |
| `oldest_as_of`, `newest_as_of` | These are the times of the oldest and the newest of the chosen reports. They're null if there are none. |
| `cautions` | This lists `held_report` if a report is held, and `outdated_figures` if the figures may lack a correction or an approved change. A contest has all its counties' cautions, and `refused_report` if a report that may be for it couldn't be used. |
| `ballots_waiting` | This is how many more ballots a county would show if its totals were set aside or restored, or else 0, and the sum of those for a contest. The switch may still be refused. This isn't a caution. |

A contest also has these:

| Field | Meaning |
|-|-|
| `choices` | This gives the name for each choice's id. |
| `unbeatable` | This is true if `margin` exceeds a known `uncounted_at_most`, and there are no cautions. |
| `counties` | This lists the contest's counties. |

A county also has these:

| Field | Meaning |
|-|-|
| `precincts` | This is the number of its precincts in election.json. |
| `precincts_reporting` | This is how many of those are in the chosen reports, by themselves or inside a total, even with no ballots. Mail batches don't count. |
| `limit` | This has the accepted limit's `max_ballots`, `source` and `as_of`. It's null if there's none. |
| `totals_set_aside` | This is true if the county is running on its parts alone. This isn't a caution. |
| `reports` | This lists the chosen reports. Each has `is_total`, the names of the `precincts` and `mail_batches` in it, the server that was its `source`, its time `as_of`, its `ballots` and its `votes`. If it was corrected, it has the `correction` too. |

## The feeds

Both servers send `{"election": ID, "reports": [...]}`, as in [demo/feeds](demo/feeds). Every report has a `contest`, a `county`, a `kind` and `as_of`. That's when the election office had those figures, so a server that copies a report has to keep it.

| `kind` | Its other fields |
|-|-|
| `precinct`, `mail_batch` | It has an `id`, and the `ballots` and `votes` counted there so far. |
| `total` | It has `ballots`, `votes`, and `includes`, which lists the `precincts` and `mail_batches` that are in it. |
| `limit` | It has `max_ballots`. |

A corrected report has `"correction": {"at": TIME, "reason": TEXT}`. Later reports have to keep carrying it, as do totals that include it.

## Limits

Each of these can leave a wrong figure or a wrong mark, with no caution.

Jumps and typos:
- The servers' limits on the ballots are taken on trust, and a mistake that adds no more than `max_jump` isn't a jump.
- `max_jump` bounds a report, and not a poll. If one feed has four reports for a precinct, each adding 1,500, the map can rise by 6,000 with no hold.
- If a precinct's report with a typo first arrives after the report that fixes it, no total is held for having that typo. Nor is a total held for a typo whose own report is dated just after the total, even if you reject that report.
- A total isn't held for following a doubted one if that one only became doubted afterwards, even in the same poll.
- If two suspicious reports for one thing have the same time, only the first is held. You aren't shown the other before you approve it.
- Precincts that contradict a total with the same time replace it with no hold, if they come in a later poll and add up to more.
- A total that was held on arrival, and so isn't on the map, doesn't stop `catch-up` from setting its county's totals aside. Its hold then gives no caution, so a lead can be marked before you've looked at it.

Corrections:
- When precincts take over from a total, one precinct's correction lets the county fall by any amount, even if the fall is in another precinct.
- A total names only its latest correction. Suppose that two precincts were corrected, and the map has only the later correction. Unless some total brought the earlier one, it's noticed only if the counts give it away.
- A correction with the same time as a report that you approved is dropped, whether it's to a precinct, a batch, a total or a limit.
- If a correction is held, and a newer report without it ends that hold, there's no caution until a server sends the correction again. A server that answers "not modified" (status 304) doesn't count as sending it, so that can last as long as its feed is unchanged.
- If a correction is held, and a later report with a typo takes over that hold, rejecting the typo forgets the correction too.
- An earlier release didn't keep a corrected total that was stale or has been replaced. In a desk.bin that it saved, that total's precincts give no caution until a server sends it again.

Feeds and files:
- A batch that the servers name differently is counted twice.
- A report with a mistyped contest id is skipped in silence, even if it's a correction.
- If a batch on the map is always newer than the totals that include it, none of those totals is used. The county can then be frozen while `behind` and `catch-up` say that nothing is waiting.
- A total counts all its precincts in `precincts_reporting`, even if it's a total of zeros from before the count began. Such a total also hides their own reports, like any other.
- The caution `refused_report` ends with the server's next feed that has no such report, even if that's an old copy from a cache.
- A feed of over 256 MiB counts as a failed poll. After any failed poll, the map keeps that server's earlier figures, and shows its error.
- A poll that's under way when you change election.json writes the map from the old one, until the next poll.
- desk.bin has no checksum, so a flipped bit can change a count unnoticed.

Each of these gives a caution, which may keep the mark off a safe lead:
- A total that lacks one of its precincts' corrections can stay on the map, with `outdated_figures` and no hold. If the state never carries corrections, that lasts until the precincts take over.
- While totals are set aside, a part has to carry the very correction that the total has. If one precinct was corrected twice and the total has only the first, `outdated_figures` may be needless.
- Even if every report is true, the caution that a total's correction gives on its precincts may be needless, if a precinct's report is missing or it was corrected twice. That's so whether or not totals are set aside.
- A total that's held as a jump stays held while its server answers "not modified", even once its parts add up to it.

## What's proved, and what's only tested

Three promises are proved, for any reports in any order. No part is counted twice, as long as the servers agree on its name. No poll replaces an accepted report by an older one. A lead is marked only if it has no caution and exceeds what the servers' limits leave uncounted. There are also proofs of when a count may fall or jump, of how long a total's hold or rejection lasts, and of what a switch changes.

Reading the feeds, writing the files' contents, what the commands print, and surviving crashes are only tested. It isn't proved that every correction is shown or gives a caution, and the [Limits](#limits) have ways in which one doesn't.

The rest of this section gives the details. Its numbers are those of the rules in [NOTES.md](NOTES.md). The proofs begin with the reports that were read from the feeds and from desk.bin, and end with the data that's then written as JSON. They don't rule out a panic, which would stop the command.

Rules 2, 3 and 4 are proved of the map as it would be with no totals set aside. They don't cover a switch: `set-aside` and `catch-up` can put older precincts in place of a newer total, though `catch-up` never leaves outdated figures that way (11).

### Proved

- **Nothing counts twice (1).** No precinct or mail batch is in two of the reports chosen for a county, and none with an accepted report of its own is left out. The ballots and votes are added up from just those reports. This goes by the names in the feeds, so a batch that the servers name differently is counted twice.
- **Nothing newer is lost (2).** No poll or decision loses a county's returns, or replaces an accepted report by an older one. Only an editor can take back a total.
  - Each report goes to its own contest and county. It's accepted or held there, unless its figures were rejected, or one with the same time or a later one was accepted or held first. In those cases it may be dropped, even if it's a correction.
  - A report that was held on arrival gives way only to an editor, a later report, or its own figures.
  - A total never displaces a newer report. Unless it's rejected, it gives way to its parts only if they add up to it exactly or are no older.
- **When a count may fall (3).** A poll lowers a county's counts only if it accepts a correction, or if a total is replaced after one of its parts was corrected or approved. What replaces it then is its parts, or a total that's exactly their sum.
  - In such a poll, the county may fall by any amount. A part's own count still falls only by its own correction.
  - This assumes that desk.bin is as the program left it.
- **When a count may jump (4).** Without an editor, a part's ballots and votes rise by no more than `max_jump`. So do a total's, unless it's exactly the sum of its accepted parts.
  - A total is measured from the reports that it would displace. It may also be measured from the last accepted total, if none of its parts has been corrected or approved since.
  - The check on a limit catches any fall of more than `max_jump`, and any limit that lacks the last one's correction. That each new limit is checked against the accepted one is only tested.
  - These bound each report, and not a whole poll. Several steps can reach the map together, as when a total gives way to its parts.
  - After each poll and decision, a total on the map is held if one of its parts has a held report, or its parts come to more than it. Only reports dated no later than the total count, and NOTES.md gives the exceptions after a correction or an approval.
  - The only other ground for a new hold on it is a part's suspect figures. Keeping track of those is only tested.
- **The mark (5).** A contest's ballots and votes are the sums over all its counties. A known `uncounted_at_most` is the sum of all their stated limits, less those ballots. The servers' limits are taken on trust.
  - A contest is marked just when it has no caution and its margin exceeds a known `uncounted_at_most`. The leader then stays ahead even if all those ballots go to one rival.
  - It has a caution just when one of its counties has a hold or outdated figures, or a server's latest feed had a refused report for it. The hold of a total that's set aside doesn't count.
  - A total on the map is outdated if it lacks a part's correction, unless an editor has approved a total since. It's also outdated if a newer total that corrects it, or was approved, has to wait.
  - The mark can still be wrong if a correction gives no caution, as in some of the [Limits](#limits).
- **Saving (6).** Only one function writes files. It takes the lock before it reads the desk, saves a desk that keeps the reports as in (2), and writes the map only after that save has succeeded. That it keeps the lock until then is only tested.
- **A held total (4).** Its hold lasts through any poll or decision that leaves the same figures on the map, unless an editor decides on it or approves a copy of it. This ends once other figures have taken their place.
- **A rejected total (7).** Rejecting a total takes its figures off the map at once, even an earlier copy of them. No poll or decision brings them back, except their own approval. The same goes for any other rejected report, unless an earlier copy had been accepted. Figures that differ by one vote count as new.
- **The totals after a doubted one (4).** While a total is held on the map or is doubted for its rejection, an arriving total that's no older is accepted only if it's the sum of its accepted parts or has the figures of the total on the map. Any rejected total stays doubted until a total that's no older is accepted or approved. This is proved of each report and each decision.
- **A higher limit.** One that's later and higher than the accepted one is accepted or held, unless a limit that's no older is held already, or it was rejected with that time or a later one. Recording the time of a rejection is only tested.
- **A stale correction (8).** Once it's remembered, no poll forgets it, except for a later correction to the same thing. Until it's overruled, the contest has a caution whenever a report on the map that it bears on lacks it. A limit's gives one whenever the accepted limit lacks it. Which corrections are remembered, which reports count as lacking one, and which approvals overrule it, are only tested.
- **A total's correction (8).** It's remembered when a poll accepts its total. While it stands, the county has a caution whenever one of its first total's parts is on the map, with totals set aside or not.
  - It stops standing only in the four ways that NOTES.md gives, or if an approval overrules it, or if its first total is rejected. This is proved of each report, of the check that ends a poll, and of each decision. In the proof, parts that add up to a total needn't all have reported.
  - It's only tested that a stale or an approved total's correction is remembered, that one does end when it should and stays ended, and what's recalled when desk.bin is read.
- **A total keeps its parts (12).** No poll accepts a total that leaves out a precinct or batch of the last accepted one, unless that one has been rejected. That a part with no report of its own stays on the map through every poll is only tested.
- **Totals that are set aside (10).** The county shows no total, and its ballots and votes are exactly the sum of its accepted parts. Its `uncounted_at_most` is known just when there's a limit that covers them, and also covers the latest accepted total together with the parts outside it. It's outdated in just the ways that NOTES.md gives. No poll, and no decision on a hold, switches it.
- **A switch (10).** A `set-aside` or a `restore` is made in all its contests or none, and changes nothing else on the desk. It's refused just when a count would fall without `--allow-fall`, or a total would take the place of a newer part. A county's `ballots_waiting` is what a switch would add to its ballots, or else 0.
- **Catching up (6, 11).** It lowers no county's ballots, nor a choice's votes without `--allow-fall`. Each number that it reports is what that county gained in that contest. No county that it switches is then outdated, or has a total that's held on the map or would be once restored. Apart from those, it switches just the contests and counties that have ballots waiting and whose own switch wouldn't be refused, and reports the others with ballots waiting as skipped. It changes nothing else on the desk, updates the folder at most once, and calls no server.

### Only tested

These are checked by tests, and not by proofs:
- That later polls and decisions go just as they would have with no switch (10), and that a county that's set aside falls only by a correction or an approval (3). Random nights are compared with a twin that's never switched.
- Reading the command line, and passing its choices, such as `--allow-fall`, to the proved code.
- What `catch-up` prints from its report: the wording, the order, one line for each switch, the reason for a skip, and the exit code.
- Which contests a `set-aside` or a `restore` applies to, the list from `behind`, a contest's sum of `ballots_waiting`, and the number of holds that `poll` prints.
- Reading the feeds and refusing their bad reports, conditional requests, and choosing the `max_jump` for a report's county and kind.
- That a precinct's held or rejected typo doesn't get in with a total (4), the other reasons for a hold, that a fair report isn't held, that an approved fall is shown or has a caution, and that holds have ids of their own.
- With no totals set aside: the other ways to be outdated, and that `uncounted_at_most` is known when it should be, and unknown when reports that aren't on the map break the limit.
- The list of holds, and bringing a desk that an earlier release saved up to date.
- Encoding desk.bin and map.json, and the map's other fields, such as its times and its lists of counties and reports.
- That honest servers get no total held and no caution from a stale report (9), and that the map ends at the true count. Random nights with late and reordered reports are compared with a model. Others, with wrong figures and an editor, check the holds and the map's counts after every step.
- Crashes, power cuts, failing servers and commands that run at once, in simulation (6).
- A state with 10,000 precincts and 10 contests, where a poll takes about a second and up to 290 MB. One that brings 20 corrected totals for every county takes about 4 seconds and 630 MB, and later ones up to 400 MB.

### Checked at run time

When desk.bin is read, each report has to be filed under its own precinct, batch or kind, the total on the map can't be newer than the latest accepted one, and the names have to fit election.json. Otherwise the command refuses to run.

## Finding your way in the code

- src/main.stet has the commands. A poll goes from servers.stet through feed.stet to desk.stet, which is all that's saved, and map_data.stet writes the result.
- src/county.stet has one contest in one county, and each file in src/county/ does one job for it. slot.stet has the reports for one part, total or limit, and review.stet decides whether to hold one.
- src/old_desks/ only serves desks that earlier releases saved, so you can skip it.
- The tests in src/commands/ run the commands on a simulated machine, and those in src/nights/ play random nights against models. The scripts in test/ run the built program.

To check a change, run `stet prove --thorough`, and then `stet test --thorough --scripts`.

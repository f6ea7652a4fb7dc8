# Notes

## Rules that must always hold
These hold whether or not a county's totals are set aside.
1. No ballot is counted twice: a total is never added to a precinct or a mail batch that it includes.
2. A stale response never replaces a newer report.
3. A count goes down only by a declared correction, or by an editor's decision.
4. A suspicious jump stays off the map until an editor approves it, unless it got there inside a total before its own report arrived. That total is then held.
5. A lead is marked unbeatable only when it exceeds a known upper limit on the remaining ballots.
6. A failing server, a crash or a second command never loses a saved report or an editor's decision, and never leaves half a map.
7. A total that's held on the map never supports the mark `unbeatable` until an editor approves it.
8. A total that an editor rejects is off the map, and no poll brings it back.
9. Servers that only send true figures, however late or out of order, never get a total on the map held, unless one of their precinct or batch reports is held.
10. While a total is held on the map or a rejection counts, no later total with other figures is accepted unless an editor approves it or its parts add up to it.
11. A stale correction never replaces a newer report. Neither its caution nor that of a total's correction ends just because a feed drops it.
12. With no precinct or batch held and nothing rejected, true feeds that keep README.md's terms get no hold or caution from rules 10 and 11, or from the rule on rejected limits. The exceptions are for a total's correction. If it's stale, it gives a caution on any total that lacks it, even one with fewer precincts. And its caution on that total's parts may be needless, if a precinct's report is missing or it was corrected twice.
13. While a county's totals are set aside, its figures are exactly the sum of its accepted precincts and batches. No poll or crash switches it either way.
14. After restoring, the figures, cautions and holds are those that the same reports and decisions would have given with no switch.
15. `catch-up` never lowers a county's ballots, and each number that it prints is what that county gained in that contest.
16. A crash leaves all of a `catch-up`'s switches saved, or none.
17. `catch-up` never switches a county onto outdated figures, or onto or off a total that's held on the map.
18. Unless an editor acts, a precinct or batch that's on the map stays on it.

## Other rules
Reports
- A contest has one winner, and a ballot has at most one vote in it. A choice that a report leaves out has no votes. Counts fit in 32 bits.
- Two reports have the same figures if they have the same precincts and batches, the same counts and the same time of correction.
- Neither server outranks the other: the later `as_of` wins. A report that a feed stops listing stays.
- A report is refused if it's malformed, has more votes than ballots, names an unknown county, precinct or choice, is corrected after its `as_of`, or is dated over 5 minutes ahead. The rest of its feed is used. Contests that election.json lacks are skipped.
- A refused report is a caution on its contest, or on all if its contest can't be read, until that server sends a feed without it.
- A feed is fetched in full after a refusal, a failed poll, a decision on a hold, or a change to election.json or the address. A server gets two tries and 30 seconds, and redirects aren't followed. A feed of over 256 MiB counts as a failed poll.

Holds
- A report is held if its ballots or a choice's votes rise by more than `max_jump`, even in a correction or a first report. It's also held if it lowers a count with no new correction, lacks the latest correction, or differs from an accepted report with the same time.
- A total is also compared with the reports that it would displace. It's held if it includes a precinct or batch whose report is held or rejected, unless a later total has been approved.
- A total is held if it leaves out a precinct or batch of the last accepted total, even if it's corrected. The same goes for one of the total on the map, unless a total that's no older than that has been approved, and the latest hasn't been rejected.
- A precinct's or a batch's figures are suspect if they don't pass review, or if an approved report replaces them with no correction. Their span runs from that report's date to the next accepted one's. An accepted report that's no lower in any count clears them.
- A total that's dated in such a span is held, even if it arrives after the precinct's hold has ended. So is a total that's no lower than one from that span which is held or on the map. This doesn't apply if it's exactly the sum of its accepted parts, or if a total that's no older than the suspect figures has been approved.
- While a total is held on the map, and after any total is rejected, each arriving total that's no older is held, even a corrected one. It's listed as following a doubted total, whatever else is wrong with it. This doesn't apply if it's exactly the sum of its accepted parts, or has the figures of the total on the map.
- A rejection counts from the date that its total had then, and from that of any accepted copy. It stops counting once a total that's no older is accepted or approved after it. Repeats of the rejected figures neither move nor revive it.
- A total's jump is measured from the reports that it would displace, or from the last accepted total if none of its parts has been corrected or approved since.
- A total that's exactly the sum of its accepted parts isn't a jump, and may fall if one of them has been corrected or approved since the last total.
- A limit is held if it falls by more than `max_jump.total`, lacks the accepted limit's correction, or differs from one with the same time.
- A hold ends by itself when a newer report is accepted, or the held one passes review later. Other figures with the same time don't end it. If newer figures are held too, they take its place under a new id.
- Rejected figures are ignored from then on. An editor can still approve their id, unless a newer report has been accepted.
- But a rejected limit is held again, under a new id, if it's higher than the accepted one and dated later than it was when last rejected. Approving it takes back all its rejections.
- An approved report can be replaced only by a later one.

A total on the map
- It gets a hold of its own if a report for one of its precincts or batches is held, and is dated no later than it. Where held reports have followed one another, the first one's date counts too. Suspect figures count as held if the total is dated in their span, unless a correction ended it.
- It also gets one if the accepted reports of its precincts and batches come to more ballots, or more votes for a choice. Only those count that are dated no later than it, and no earlier than any correction that it carries.
- Reports dated no later than an approved total are left out of both checks, for that total and later ones.
- The checks are made when a whole poll has been taken in, after each decision, and on a desk that an earlier release saved.
- The total stays on the map, and the hold lasts until an editor decides or the total leaves the map, even if the grounds are gone. If a total with the same figures takes its place, the hold and its id pass to that one, unless an editor has just approved it.
- A newer total that's held on arrival has a separate hold, even if its figures are the same. If they are, a decision on it applies to the copy on the map too.
- If it's rejected, the county shows its accepted precincts and batches. The total no longer counts against the limit, and later totals may be lower than it, but older ones are still stale.

Choosing the reports
- The map uses the latest total, and every precinct and batch that it doesn't include. A total that would displace a newer report isn't used, and the map stays as it was.
- The map goes back to precincts and batches when they add up to the total exactly, or when all are at least as new as it and come to no less, or to less by a correction or an approval.
- Until then, a newer precinct inside a total isn't shown. If it's a correction, the contest has the caution `outdated_figures`.
- It also has that caution if the total on the map doesn't carry the correction of one of its precincts or batches, unless a total that's no older than that correction has been approved.
- It has it too if a corrected or approved total has to wait, and what it would displace is older than that change. Precincts and batches are let off if they add up to that total. They're also let off if one of them has the same correction, and those that are no newer than the total don't exceed it.
- A stale report's correction is remembered if the accepted report lacks it and has other counts, unless its figures were rejected. The contest has that caution while the report on the map that includes its precinct or batch carries neither it nor a later one. For a total's correction, that goes for any total on the map, and for a limit's, for the accepted limit.
- Approving a report that lacks a remembered correction in that way, and is dated no earlier than it, ends its caution for good, and that of earlier corrections to the same thing. An approval also overrules the correction of the accepted report that it replaces, but not one that's first heard of afterwards.
- To withdraw a batch, a server corrects it to zero. If an editor approves a total that only drops it, its own report is added beside that.
- A limit is unknown while the chosen reports or the latest total exceed it. It's also unknown while a waiting total, or the precincts and batches inside the total on the map if one is newer than it, would add more ballots or more votes for a choice than are left. Figures that a correction or an approval has overruled don't count for that.
- The mark `unbeatable` is worked out afresh each time, so a correction, a raised limit or a caution can remove it.

A total's correction
- Each one that comes in an accepted or a stale total is remembered, with the first total that brought it. A stale total is older than one that has been accepted, and doesn't count if its figures were rejected.
- While any precinct or batch of that total is on the map by its own report, the county has `outdated_figures`. That ends for good once:
  - one of their accepted reports carries that very correction;
  - they all have accepted reports that are no older than the correction, and one carries a later one;
  - they add up exactly to that total;
  - the latest accepted total includes them all, carries that correction or a later one, and is exactly the sum of its accepted parts; or
  - an editor approves a total that lacks the correction and is dated no earlier than it. That doesn't end one that's first heard of afterwards.
- The parts are added up for this as a total with the correction arrives, when a whole poll has been taken in, and after each decision.
- Until it ends, it's forgotten if its first total's figures are rejected. Another total can then bring it, and an accepted one that has it does so at once.
- A desk that an earlier release saved starts with the corrections in its total on the map and its latest accepted one.

Totals that are set aside
- The rules above go on out of sight, where "the map" means what it would be with no switch. A switch doesn't make the next poll a full one, since that could change what's accepted.
- The county shows all its accepted precincts and batches (its parts), and no total.
- A `set-aside` or a `restore` is refused for all its contests if any would lose ballots or a choice's votes, unless `--allow-fall` is given. Restoring is always refused if a total would take the place of a newer part. Each contest that's in the way is named, and one that's already as asked never is.
- Either covers the contests that election.json has for the county at that time, even if there are none. One that's added later isn't set aside, and one that's taken out and put back is as it was.
- `catch-up` switches each contest and county that has ballots waiting, and skips just those where a `set-aside` or a `restore` of that contest alone would be refused, or would break rule 17, even if the county is outdated already. It names those in `behind`'s order, with a fall as the reason only if `--allow-fall` would help. It writes the map even if it switches nothing.
- A total's hold gives no `held_report`, and `poll` doesn't count it. It's listed under its id as set aside, and can be decided on.
- The limit is unknown just when there's none, or the parts exceed it, or the latest accepted total and the parts outside it together do.
- The county has `outdated_figures` just when one of these is so:
  - A part or the limit lacks its own remembered correction, which no approval has overruled.
  - A part belongs to a total whose correction is remembered, and hasn't ended.
  - The latest accepted total, or a held one, has a correction. One of its accepted parts is older than the correction, and none carries a correction with that very time.
  - The latest accepted total isn't held, and its accepted parts that are dated no later than it come to more ballots, or more votes for a choice. A hold on a later copy of it doesn't count.
- `ballots_waiting` is how many more ballots a county would show if it were switched, or else 0, even if that switch would be refused. It's no caution.

Files
- election.json may change during the night. If it loses a county, precinct or choice that a saved report of a listed contest names, commands refuse to run until it's put back.
- A crash can leave the map one change behind the desk, until the next poll or `catch-up`.
- With `--every`, an unusable file stops the first poll, and only skips later ones.

# Notes

README.md explains the words that are used here. While totals are set aside, "the map" means what it would be with no switch, except in the rules on switches.

## Rules that must always hold
These hold whether or not a county's totals are set aside.
1. No ballot is counted twice: a total is never added to a part that it includes.
2. A stale report never replaces a newer one, even if it's a correction.
3. A count goes down only by a declared correction, or by an editor's decision.
4. A suspicious jump stays off the map until an editor approves it, unless it got there inside a total before its own report arrived. That total is then held, and a total that's held on the map never supports the mark until an editor approves it. While any total is doubted, no later total with other figures is accepted unless an editor approves it or its parts add up to it.
5. A lead is marked unbeatable only when it exceeds a known upper limit on the remaining ballots.
6. A failing server, a crash or a second command never loses a saved report or an editor's decision, and never leaves half a map. A crash leaves all of a `catch-up`'s switches saved, or none.
7. A total that an editor rejects is off the map, and no poll brings it back.
8. The caution for a stale correction, or for a total's correction, never ends just because a feed drops it.
9. Servers that only send true figures, however late or out of order, never get a total on the map held, unless one of their parts' reports is held. With no part held and nothing rejected, those that keep README.md's terms also get no hold or caution from the rules on doubted totals, remembered corrections and rejected limits. The exceptions are for a total's correction. If it's stale, it gives a caution on any total that lacks it, even one with fewer precincts. And its caution on that total's parts may be needless, as README.md's Limits say.
10. While a county's totals are set aside, its figures are exactly the sum of its accepted parts. No poll or crash switches it either way. After restoring, the figures, cautions and holds are those that the same reports and decisions would have given with no switch.
11. `catch-up` never lowers a county's ballots, and each number that it prints is what that county gained in that contest. It never switches a county onto outdated figures, or onto or off a total that's held on the map.
12. Unless an editor acts, a part that's on the map stays on it.

## Other rules
Reports
- A contest has one winner, and a ballot has at most one vote in it. A choice that a report leaves out has no votes. Counts fit in 32 bits.
- Two reports have the same figures if they have the same parts, the same counts and the same time of correction.
- Neither server outranks the other: the later `as_of` wins. If both send the same report in one poll, the county is named as its source. A report that a feed stops listing stays.
- A report is refused if it's malformed, has more votes than ballots, names an unknown county, precinct or choice, is corrected after its `as_of`, or is dated over 5 minutes ahead. The rest of its feed is used. If its contest can't be read, every contest gets the caution.
- A feed is fetched in full after a refusal, a failed poll, a decision on a hold, or a change to election.json or the address, but not after a switch. A server gets two tries and 30 seconds, and redirects aren't followed.
- To withdraw a batch, a server corrects it to zero. If an editor approves a total that only drops it, its own report is added beside that.

Reports that are held on arrival
- A part or a total is held if its ballots or a choice's votes rise by more than `max_jump`, even in a correction or a first report, or if it lowers a count with no new correction. A limit is held if it falls by more than `max_jump.total`. Any report is held if it lacks the latest correction, or differs from an accepted report with the same time.
- A total is also compared with the reports that it would displace. Its jump is measured from those, or from the last accepted total if none of its parts has been corrected or approved since. One that's exactly the sum of its accepted parts isn't a jump, and may fall if one of them has been corrected or approved since the last total.
- A total has to keep the parts of the total on the map, as well as those of the last accepted one. That doesn't apply if a total that's no older than the one on the map has been approved, and the latest hasn't been rejected.
- A part's figures are suspect if they don't pass review, or if an approved report replaces them with no correction. Their span runs from that report's date to the next accepted one's. An accepted report that's no lower in any count clears them.
- A total is held if it includes a part whose report is held or rejected, or is dated in a suspect span, even if that part's hold has ended. So is a total that's no lower than one from that span which is held or on the map. This doesn't apply if it's exactly the sum of its accepted parts, or if a total that's no older than those figures has been approved.
- A total follows a doubted one if it's no older, even if it's corrected. It's listed with that reason, whatever else is wrong with it.
- A rejected total is doubted from the date that it had then, and from that of any accepted copy. This ends once a total that's no older is accepted or approved after the rejection. Repeats of the rejected figures neither move nor revive it.
- A hold ends by itself if the held report passes review later. Other figures with the same time don't end it. If newer figures are held too, they take its place under a new id.
- A rejected limit that's held again gets a new id. It has to be dated later than it was when last rejected. Approving it takes back all its rejections.

A total that's held on the map
- A part's held report counts against the total if it's dated no later than the total. Where held reports have followed one another, the first one's date counts too. Suspect figures count as held if the total is dated in their span, unless a correction ended it.
- The accepted parts count against it if they come to more ballots, or more votes for a choice. Only those count that are dated no later than it, and no earlier than any correction that it carries.
- Both checks are made when a whole poll has been taken in, after each decision, and on a desk that an earlier release saved.
- The hold lasts until an editor decides or the total leaves the map, even if the grounds are gone. If a total with the same figures takes its place, the hold and its id pass to that one, unless an editor has just approved it.
- A newer total that's held on arrival has a separate hold, even if its figures are the same. If they are, a decision on it applies to the copy on the map too.
- Once it's rejected, it no longer counts against the limit. Later totals may be lower than it, but older ones are still stale.

Choosing the reports
- The map uses the latest total, and every part that it doesn't include. A total that would displace a newer report has to wait.
- The map goes back to the parts when they add up to the total exactly, or when all are at least as new as it and come to no less, or to less by a correction or an approval. Until then, a newer part inside a total isn't shown.
- `uncounted_at_most` is unknown while the chosen reports or the latest total exceed the limit. It's also unknown while a waiting total, or the parts inside the total on the map if one is newer than it, would add more ballots or more votes for a choice than are left. Figures that a correction or an approval has overruled don't count for that.
- The mark is worked out afresh each time, so a correction, a raised limit or a caution can remove it.

Outdated figures
- The total on the map is outdated if one of its parts has been corrected or approved since, or has a correction that it doesn't carry. It's also outdated if all its parts are as new as it, but come to less.
- The map is outdated if a corrected or approved total has to wait, and what it would displace is older than that change. Parts are let off if they add up to that total. They're also let off if one of them has the same correction, and those that are no newer than the total don't exceed it.
- A stale report's correction is remembered if the accepted report lacks it and has other counts, unless its figures were rejected. It gives the caution while the report on the map that includes its part carries neither it nor a later one. For a total's correction, that goes for any total on the map, and for a limit's, for the accepted limit.
- Each correction that comes in an accepted or a stale total is also remembered with the first total that brought it, unless that's a stale one whose figures were rejected. Its caution on that total's parts ends for good once:
  - one of their accepted reports carries that very correction;
  - they all have accepted reports that are no older than the correction, and one carries a later one;
  - they add up exactly to that total; or
  - the latest accepted total includes them all, carries that correction or a later one, and is exactly the sum of its accepted parts.
- The parts are added up for this as a total with the correction arrives, when a whole poll has been taken in, and after each decision.
- Until it ends, a total's correction is forgotten if its first total's figures are rejected. Another total can then bring it, and an accepted one that has it does so at once.

What an approval overrules
- Approving a report overrules each known correction that it lacks and is dated no earlier than, which ends that one's caution for good. This covers the correction of the accepted report that it replaces, and a remembered correction to the same thing, with any before it. For a total, it also covers any total's correction, and the remembered corrections of its parts. It doesn't cover a correction that's first heard of afterwards. The exception is a correction with the approved report's own time, which is dropped, since only a later report can replace an approved one.
- Approving a total also settles whatever its parts report up to its time, whenever that arrives. Neither it nor a later total is then held on the map for those reports, or is outdated for lacking an accepted part's correction from up to that time.

Switches
- A `set-aside` or a `restore` that's refused names each contest that's in the way. One that's already as asked never is.
- Either covers the contests that election.json has for the county at that time, even if there are none. One that's added later isn't set aside, and one that's taken out and put back keeps its switch.
- `catch-up` skips a switch onto outdated figures even if the county is outdated already. It names its skips in `behind`'s order, with a fall as the reason only if `--allow-fall` would help. It writes the map even if it switches nothing.
- While totals are set aside, `uncounted_at_most` is unknown just when there's no limit, or the parts exceed it, or the latest accepted total and the parts outside it together do.
- While totals are set aside, the county has `outdated_figures` just when one of these is so:
  - A part or the limit lacks its own remembered correction, which no approval has overruled.
  - A part belongs to a total whose correction is remembered, and hasn't ended.
  - The latest accepted total, or a held one, has a correction. One of its accepted parts is older than the correction, and none carries a correction with that very time.
  - The latest accepted total isn't held, and its accepted parts that are dated no later than it come to more ballots, or more votes for a choice. A hold on a later copy of it doesn't count.

Files
- election.json may change during the night. If it loses a county, precinct or choice that a saved report of a listed contest names, commands refuse to run until it's put back.
- A crash can leave the map one change behind the desk, until the next poll or `catch-up`.
- With `--every`, an unusable file stops the first poll, and only skips later ones.
- A desk that an earlier release saved starts with the corrections in its total on the map and its latest accepted one. An earlier release can't read a desk that this one has saved.

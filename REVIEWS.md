# Reviews

Each review describes the program as it was then. The first one's bugs 1 and 2 have been fixed since. So have the second one's three bugs, its first point for the owner, and the lost caution of a stale total's correction while totals are set aside. The owner lets the rest stand, and README.md's Limits give those that can leave a wrong figure or mark.

## 2027-01-09, at b1caed5

Figures are Ash/Birch, and ballots are their sum. There's one county, with precincts P1, P2 and P3, and jumps of 1,500, 2,000 and 5,000. A total includes all three unless others are given, and a first limit is dated 02:00. Everything here was seen in the built program.

### Bugs, worst first

**1. `catch-up` undoes a declared correction, and can then mark the trailing candidate unbeatable.** Every report in this night is true, and keeps README.md's terms.
- Input: Poll 1 brings a limit of 4,300, and P1 1,400/0, P2 100/100 and P3 0/1,400, all at 02:04. Poll 2 brings the state's total of 240/1,500 at 02:06, corrected at 02:05 (P1 was really 140/0). Run `catch-up`. Poll 3 brings P2 1,300/150 at 02:12, and a total of 1,440/1,550 at 02:11, both corrected at 02:10.
- Right answer: the map stays at 240/1,500, and then has 1,440/1,550 with no mark, as it does without `catch-up`. The 1,260 ballots were withdrawn, so they aren't waiting. SPEC.md says that a stale response never replaces a newer report, and NOTES.md says that this holds whether or not totals are set aside.
- What it did: `catch-up` printed `mayor, alder: totals set aside, 1260 added` and exited 0. The 02:04 precincts replaced the corrected total, giving 1,500/1,500 with `outdated_figures`. After poll 3 the map had 2,700/1,550, **no caution, and Ash unbeatable**. Running `catch-up` only after poll 3 gives that at once.
- It undoes an editor's approval too. Take P1 1,400/100 at 02:05, and approve a total of P1 alone, 140/100 at 02:10. `catch-up` puts 1,400/100 back, with `outdated_figures`.
- This follows the tickets' wording of `ballots_waiting`, so the owner should see the fix. But those tickets are about newer precincts hidden by an old total. And unlike with `set-aside`, the editor hasn't chosen the county.

**2. A limit's correction is ignored if an uncorrected copy has a later time, and the lead is marked.**
- Input: Poll 1 brings P1 600/300 at 02:10, and the state's limit of 1,000 at 02:20. Poll 2 brings the county's limit of 3,000 at 02:15, corrected at 02:15.
- Right answer: a caution and no mark, as for a precinct or a total. README.md says that a correction that arrives after a newer report without it "gives a caution", and neither it nor NOTES.md excepts limits. Up to 2,100 ballots are left, against a margin of 300.
- What it did: `uncounted_at_most` 100, no hold, no caution, and Ash unbeatable, also after another poll.
- The other order ends the same way. With the corrected 3,000 accepted, the uncorrected 1,000 at 02:20 replaces it with no hold, though NOTES.md says that a report is held if it "lacks the latest correction".

**3. A correction with the same time as an approved report is dropped without a trace.**
- Input: Poll 1 brings a limit of 2,600, P2 300/700 at 02:05, and the state's P1 1,550/50 at 02:10, which is held. Approve it. Poll 2 brings the county's P1 155/50 at 02:10, corrected at 02:10.
- Right answer: a caution or a hold, and no mark. NOTES.md says that an approval doesn't overrule a correction "that's first heard of afterwards". Dated 02:09, the same correction gives `outdated_figures`, and dated 02:11 it's accepted. With no approval, one with the same time is held.
- What it did: 1,850/750, no caution, `Nothing is held.`, and Ash unbeatable, also after another poll. The corrected count is 455/750. An approved total or limit does the same.

### For the owner to decide

These follow the rules as written. README.md's Limits don't give the first five.
1. **A batch that the servers name differently counts twice.** The county's `Mail 1` of 900/100, beside a total of 950/650 that includes it as `MAIL1`, gives 1,850/750 with no caution. With a limit of 2,600 it's marked. Should election.json list the batches?
2. **A typo that's dated just after its total stays marked.** With a limit of 6,100, take a total of 4,700/1,300 at 02:21, and reject P3 4,000/400 at 02:22. The total isn't held, even if it arrives after the rejection, and Ash is unbeatable. An earlier ticket asked for this when the total comes first.
3. **A second suspicious version with the same time is never shown.** The county's P1 1,800/100 and the state's 100/1,800, both at 02:10, give one hold, listed only as a jump. With a limit of 2,000, approving it marks Ash.
4. **Rejecting a typo forgets the held correction that it replaced.** P1 1,400/0 is corrected to 0/1,600, which is held, and then mistyped as 0/16,000. Rejecting that leaves 1,400/0 with no caution, and the mark can return.
5. **A county can be frozen while `catch-up` says `Nothing is waiting.`** If a batch on the map is always newer than the state's totals that include it, they all wait. The map had 110/50 while an accepted total had 2,000/4,000.

I tried README.md's Limits too, except the 256 MiB cap, and each is as it says. These gave a mark with no caution, on figures that the feeds had shown to be wrong or in doubt:
- A waiting total names only the later of two corrections. This needs only true feeds: send bug 1's poll 3 straight after its poll 1. The same gap is open while totals are set aside, which is how bug 1 loses its caution.
- A total follows one that's doubted in the same poll.
- A precinct's typo is first seen after its mend, and then comes in a total.
- A newer report without a held correction ends its hold.
- A total's correction comes only in a stale report, while totals are set aside.
- An old cached feed ends a refusal's caution.
- Four steps of 1,500 in one feed add 6,000 with no hold.

One precinct's correction of 10 votes also let another fall from 1,900 to 19 with no caution. Both of NOTES.md's open questions are as it describes them.

### What else I tried, and found no bug in
- About 11,000 random nights of true but late and missing reports, half of them with `catch-up`. They checked for a wrong mark once all corrections were heard, and for a fall with no correction. They didn't hit bug 1. About 1,200 more, with wrong figures and random decisions, gave no panic.
- Odd feeds: repeated rows and keys, bad encodings, control characters, extreme dates and counts, and a server that sends a byte a second.
- 180 approvals, polls and catch-ups, 16 at a time, and a poller while election.json was half written.
- A desk.bin that's cut short is refused. It has no checksum, so a flipped bit can change a count unnoticed. The folder may be a link, but a map.json or election.json that links out of it is refused.
- Feeds that list a whole night's history for 5,000 precincts took 3 s, or 11 s with 300,000 suspicious reports.

## 2027-01-09, a second review, at 090ae6b

The terms are those of the review above, and M1 is a mail batch. The code hasn't changed, so that review's bugs are still open. Everything here was seen in the built program, and no total was set aside unless that's said.

### Bugs, worst first

All three lose a correction that came in a total, and mark Ash unbeatable when Birch leads. Each follows the detailed rules in NOTES.md but breaks a broader promise, so the owner should see the fixes. README.md's Limits give none of them.

**1. A corrected total that leaves out a batch brings back that batch's old figures.** Every report is true, and no editor acts. The county's totals have only precincts, and the state's have mail too.
- Input: Poll 1 brings a limit of 2,700, and P1 300/700 and M1 1,400/100, both at 02:05. Poll 2 brings the state's total of P1 and M1, 440/800 at 02:10, corrected at 02:10 (M1 was really 140/100). Poll 3 brings the county's total of P1 alone, 310/700 at 02:20, corrected at 02:20.
- Right answer: the map stays at 440/800, or has a hold or a caution, and there's no mark. The true count is 450/800. SPEC.md says that a stale response never replaces a newer report, and the 02:20 total says nothing of M1.
- What it did: M1's 02:05 report replaced its corrected 02:10 figures. The map had 1,710/800, **no hold or caution, and Ash unbeatable**, also after another poll.
- If the batch has no report of its own, its ballots vanish. Take a total of P1 and M1, 1,700/800 at 02:10, and then poll 3. The map falls to 310/700, with no caution and nothing waiting. NOTES.md says that a batch has to be corrected to zero to be withdrawn. Without its correction, the same total is held.

**2. Precincts with a later time undo a total's correction, even if none of them carries it.** This is Night D of the ticket "Doubts that end too soon", with the correction in a total.
- Input: Poll 1 brings a limit of 2,600, and P1 1,400/100 and P2 300/700, both at 02:20. Poll 2 brings a total of P1 and P2, 440/800 at 02:15, corrected at 02:15.
- Right answer: a caution, and no mark. README.md says that "a correction that arrives after a newer report without it stays off the map, but gives a caution". Sent as P1 140/100, the same correction does give `outdated_figures`.
- What it did: 1,700/800, **no hold or caution, and Ash unbeatable**, also after another poll.
- The other order ends the same way. Date the precincts 02:05, and the corrected total puts 440/800 on the map. The same precincts, sent again as of 02:20, then take it back to 1,700/800 and the mark, with no hold. After P1's own correction, that copy of P1 is held.
- So does a stale total. Take the 02:05 precincts with an uncorrected total of both, 1,700/800 at 02:20, and then poll 2. The map keeps the mark, on precincts that are older than the correction. README.md gives this gap only for totals that are set aside.

**3. Rejecting a total also loses the correction in the good total before it.**
- Input: Poll 1 brings a limit of 3,000, and P1 1,400/100 and P2 300/700, both at 02:05. Poll 2 brings a total of P1 and P2, 440/800 at 02:15, corrected at 02:15. Poll 3 brings a total of 2,040/900 at 02:21, with the same correction. Poll 4 brings P3 1,600/100 at 02:20, a typo for 160/100. P3 and the 02:21 total are held. Reject both.
- Right answer: `outdated_figures`, and no mark. README.md gives that caution "if a correction can't be shown yet". Nobody rejected the 02:15 total, and P1 and P2 are older than its correction. The true count is 600/900.
- What it did: 1,700/800, **no caution, and Ash unbeatable**. Sending the 02:15 total again changed nothing, and `holds` printed `Nothing is held.`

### For the owner to decide

README.md's Limits don't give these, except in part the second.
1. **`catch-up` can take a hold's caution away, and so make a call.** Take a limit of 2,000 and a total of P1 and P2, 440/500 at 02:10. Then P1 1,400/100 (a typo) and P2 40/400, both at 02:09, get that total held. `catch-up` prints `totals set aside, 1000 added` and exits 0. Ash is unbeatable at 1,440/500, and `poll` stops counting the hold, which nobody has looked at. Should it skip a county whose total is held on the map?
2. **A report isn't looked at again while its server answers 304.** So the same feeds give different maps with and without an ETag.
   - Take a limit of 1,500 and the county's P1 1,400/0 at 02:05. Its correction to 0/1,501 at 02:10 is held, and the state's P1 1,400/0 at 02:12 ends that hold. With no ETag, the next poll gives `outdated_figures`. With one, Ash stays marked at each poll, though the county's feed still lists the correction.
   - A total that's held as a jump stays held after its parts arrive and add up to it exactly. With no ETag, that hold ends at once.
3. **Precincts that contradict a total with the same time replace it with no hold, if they come to more.** Take a limit of 2,000 and a total of P1 and P2, 180/500 at 02:10. A later poll with P1 1,400/100 and P2 40/400, both at 02:10, marks Ash. If all come in one poll, the total is held.
4. **A mistyped contest id is skipped in silence.** A correction sent for `Mayor` in place of `mayor` left the old figures and the mark, with exit code 0. A mistyped county or precinct is refused, with a caution.
5. **A poll that's under way writes the map from the old election.json.** I added a county to the contest during a slow poll, and `catch-up` rightly took the mark off. The poll then put it back, without that county, until the next poll.
6. **An opening total of zeros counts its precincts as reporting.** The map had `precincts_reporting` 3 of 3 with no ballots, and stayed at 0/0 after P1 came in with 1,400/100. README.md doesn't describe that field.

### What else I tried, and found no bug in
- HTTP: addresses with a query or a trailing slash, chunked bodies and those with no length, a body cut short, a 304 that wasn't asked for, a redirect, a 503, and weak, empty, repeated and very long ETags. A feed of exactly 256 MiB is read, and one byte more is a failed poll. A key in a failing address didn't reach map.json. I didn't try a working https server.
- 600 random nights saved by four earlier releases, and carried on by this one. Each kept its votes and its holds' ids. The last of those releases refuses today's desk.bin as damaged, and leaves it usable.
- 4,800 random nights of true but late reports, checked for figures that go back in time or hide a correction. Those in which the county's totals leave out mail found bug 1. Those with full totals, and no editor or one who approves, found nothing. With random rejections, 39 hid a correction. In the seven shortest, the editor had rejected that very correction, and I didn't read the rest.
- election.json with repeated or misspelt keys, a raised `max_jump`, and a contest taken out and put back. Odd folder names, options before the folder, time zones, and times under a millisecond apart.
- A poller ran 3,400 polls in a steady 4 MB. No command took over 2 s with 3,000 counties and 20 contests, 30,000 contests, 20,000 batches in one county, or 200,000 refused reports.

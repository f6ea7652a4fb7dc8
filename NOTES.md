# Notes

## Open questions
- SPEC.md gives no format for the servers' feeds. The one in README.md is invented, and real servers would need an adapter.
- SPEC.md doesn't say who knows the upper limit on remaining ballots. Here the servers state the most ballots that a county can have in all, and what's counted is taken from that.
- SPEC.md doesn't say what a suspicious jump is. Here the newsroom sets a size for each county.

## Rules that must always hold
1. No ballot is counted twice: a total is never added to a precinct or a mail batch that it includes.
2. A stale response never replaces a newer report.
3. A count goes down only by a declared correction, or with an editor's approval.
4. A suspicious jump stays off the map until an editor approves it.
5. A lead is marked unbeatable only when it exceeds a known upper limit on the remaining ballots.
6. A failing server, a crash or a second command never loses a saved report or an editor's decision, and never leaves half a map.

{"election": "2026-general", "reports": [
  {"kind": "limit", "contest": "harbormaster", "county": "alder", "as_of": "2026-11-04T03:00:00Z",
   "max_ballots": 4600},
  {"kind": "precinct", "contest": "harbormaster", "county": "alder", "as_of": "2026-11-04T03:10:00Z",
   "id": "Ferry", "ballots": 905, "votes": {"ash": 600, "birch": 300}},
  {"kind": "precinct", "contest": "harbormaster", "county": "alder", "as_of": "2026-11-04T03:40:00Z",
   "id": "Mill", "ballots": 700, "votes": {"ash": 430, "birch": 270},
   "correction": {"at": "2026-11-04T03:40:00Z", "reason": "a memory card was read twice"}},
  {"kind": "precinct", "contest": "harbormaster", "county": "alder", "as_of": "2026-11-04T03:45:00Z",
   "id": "Orchard", "ballots": 1900, "votes": {"ash": 1300, "birch": 600}},
  {"kind": "mail_batch", "contest": "harbormaster", "county": "alder", "as_of": "2026-11-04T03:50:00Z",
   "id": "Mail 1", "ballots": 800, "votes": {"ash": 380, "birch": 420}}
]}

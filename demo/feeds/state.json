{"election": "2026-general", "reports": [
  {"kind": "precinct", "contest": "harbormaster", "county": "alder", "as_of": "2026-11-04T03:15:00Z",
   "id": "Mill", "ballots": 900, "votes": {"ash": 560, "birch": 340}},
  {"kind": "total", "contest": "harbormaster", "county": "alder", "as_of": "2026-11-04T03:20:00Z",
   "includes": {"precincts": ["Ferry", "Mill"], "mail_batches": []},
   "ballots": 1805, "votes": {"ash": 1160, "birch": 640}},
  {"kind": "total", "contest": "harbormaster", "county": "brook", "as_of": "2026-11-04T03:20:00Z",
   "includes": {"precincts": ["North", "South"], "mail_batches": []},
   "ballots": 1200, "votes": {"ash": 550, "birch": 650}},
  {"kind": "limit", "contest": "harbormaster", "county": "brook", "as_of": "2026-11-04T03:20:00Z",
   "max_ballots": 1450}
]}

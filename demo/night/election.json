{
  "id": "2026-general",
  "counties": {
    "alder": {
      "name": "Alder County",
      "precincts": ["Ferry", "Mill", "Orchard"],
      "max_jump": {"precinct": 1500, "mail_batch": 2000, "total": 5000}
    },
    "brook": {
      "name": "Brook County",
      "precincts": ["North", "South"],
      "max_jump": {"precinct": 1500, "mail_batch": 2000, "total": 5000}
    }
  },
  "contests": {
    "harbormaster": {
      "name": "Harbormaster",
      "choices": {"ash": "Ada Ash", "birch": "Ben Birch"},
      "counties": ["alder", "brook"]
    }
  }
}

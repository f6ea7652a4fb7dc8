// Short ways to write reports in tests. The contest is between Ash and Birch.
import ./reports { Correction, Part, Report, Scope }

// The scenario tests begin at 09:00 on this day, so these times are in their past.
pub fn minute(minutes: Int) -> Moment { Moment.from_seconds(1_803_859_200) + 1m * minutes }

// Names that begin with M are mail batches, and the others are precincts.
pub fn part_named(name: Str) -> Part {
  if name.starts_with("M") { :mail_batch(name) } else { :precinct(name) }
}

fn counted(scope: Scope, at: Int, ash: u32, birch: u32) -> Report {
  votes = Map<Text, u32>.of_pairs([("ash", ash), ("birch", birch)])
  Report {
    source: :county,
    scope,
    as_of: minute(at),
    correction: none,
    ballots: ash + birch,
    votes,
  }
}

pub fn part(name: Str, at: Int, ash: u32, birch: u32) -> Report {
  counted(:part(part_named(name)), at, ash, birch)
}

// `names` has spaces between the parts that the total includes.
pub fn total(names: Str, at: Int, ash: u32, birch: u32) -> Report {
  parts = Set.of(names.words().map(name => part_named(name)))
  Report { ..counted(:total(parts), at, ash, birch), source: :state }
}

pub fn corrected(report: Report, at: Int) -> Report {
  Report { ..report, correction: Correction { at: minute(at), reason: "typing error" } }
}

// What a server says about one contest in one county, and how two such reports compare.

pub type Source = state | county

// The smallest group of ballots that's reported. No ballot belongs to two parts.
pub type Part = precinct(Text) | mail_batch(Text)

pub type Scope =
  | part(Part)
  | total(Set<Part>)  // the sum of these parts, and of no others
  | limit             // no count, but the most ballots that the county can have, counted or not

pub data Correction { at: Moment, reason: Text }

pub data Report {
  source: Source,
  scope: Scope,
  as_of: Moment,            // when the election office had these figures, whoever passed them on
  correction: Correction?,  // the latest one that these figures carry
  ballots: u32,
  votes: Map<Text, u32>,
}

pub fn Report.covers(self, part: Part) -> Bool {
  match @scope {
    :part(own) => own == part
    :total(parts) => parts.has(part)
    :limit => false
  }
}

pub fn Report.is_for(self, part: Part) -> Bool { @scope is :part(own) and own == part }

pub fn Report.parts(self) -> List<Part> {
  match @scope {
    :part(own) => [own]
    :total(parts) => parts.keys()
    :limit => []
  }
}

pub fn Report.includes_all_of(self, other: Report) -> Bool {
  claim result == every part: Part {
    if other.covers(part) { @covers(part) }
  }

  other.parts().all(part => @covers(part))
}

// A choice that a report leaves out has no votes in it.
pub fn Report.votes_for(self, choice: Str) -> Int { @votes.get(choice) else 0 }

// One of the numbers in a report.
pub type Measure = ballots | votes(Text)

pub spec fn Report.amount(self, measure: Measure) -> Int {
  match measure {
    :ballots => @ballots
    :votes(choice) => @votes_for(choice)
  }
}

pub spec fn amount_in(reports: [Report], measure: Measure) -> Int {
  reports.sum(report => report.amount(measure))
}

// Whether it declares a correction that was made after `earlier`.
pub spec fn Report.corrects(self, earlier: Report) -> Bool {
  @correction is some(correction) and correction.at > earlier.as_of
}

// Later reports keep repeating a correction, so it only explains a change from before its time.
pub fn Report.is_corrected_after(self, moment: Moment) -> Bool {
  @correction is some(correction) and correction.at > moment
}

// Whether it has the correction that was made at this time, or a later one.
pub fn Report.carries(self, at: Moment) -> Bool { @correction is some(own) and own.at >= at }

// Whether an editor who approves it decides against a correction that was made at this time.
pub fn Report.overrules(self, at: Moment) -> Bool { at <= @as_of and not @carries(at) }

pub fn Report.counts(self) -> Counts {
  claim result.ballots == @ballots
  claim every choice: Text { result.votes_for(choice) == @votes_for(choice) }
  claim every measure: Measure { result.amount(measure) == @amount(measure) }

  Counts.of([self])
}

// Whether the two say the same, apart from when and by which server.
pub spec fn Report.has_figures_of(self, other: Report) -> Bool {
  @scope == other.scope
    and @correction?.at == other.correction?.at
    and @ballots == other.ballots
    and every choice: Text { @votes_for(choice) == other.votes_for(choice) }
}

pub fn Report.says_same_as(self, other: Report) -> Bool {
  claim result == @has_figures_of(other)

  @scope == other.scope
    and @correction?.at == other.correction?.at
    and @counts().equals(other.counts())
}

// Whether this total is exactly the sum of `parts`, which has one report at most for each part that
// it includes, and no others.
pub fn Report.is_sum_of(self, parts: [Report]) -> Bool {
  claim result
    == (parts.size == @parts().size
      and every measure: Measure { @amount(measure) == amount_in(parts, measure) })

  parts.size == @parts().size and Counts.of(parts).equals(@counts())
}

// The sum of some reports.
pub data Counts { ballots: Int, votes: Map<Text, Size> }

pub fn Counts.of(reports: [Report]) -> Counts {
  claim result.ballots == reports.sum(report => Int(report.ballots))
  claim every choice: Text {
    result.votes_for(choice) == reports.sum(report => report.votes_for(choice))
  }

  claim every measure: Measure { result.amount(measure) == amount_in(reports, measure) }

  var votes = Map<Text, Size>()
  for report in reports {
    spec before = votes
    for choice, count in report.votes {
      invariant every other: Text {
        (votes.get(other) else 0)
          == (before.get(other) else 0) + if _rest.has(other) { 0 } else { report.votes_for(other) }
      }

      votes.get_or_insert(choice, 0) += count
    }
  }

  Counts { ballots: reports.sum(report => Int(report.ballots)), votes }
}

pub fn Counts.votes_for(self, choice: Str) -> Int { @votes.get(choice) else 0 }

pub spec fn Counts.amount(self, measure: Measure) -> Int {
  match measure {
    :ballots => @ballots
    :votes(choice) => @votes_for(choice)
  }
}

// Whether the ballots or any choice's votes are over `allowance` more than in `other`.
pub fn Counts.exceeds(self, other: Counts, allowance: u32 = 0) -> Bool {
  claim result
    == (@ballots > other.ballots + allowance
      or any choice: Text { @votes_for(choice) > other.votes_for(choice) + allowance })
  claim result == any measure: Measure { @amount(measure) > other.amount(measure) + allowance }

  prove @amount(:ballots) == @ballots and other.amount(:ballots) == other.ballots
  prove every choice: Text {
    @amount(:votes(choice)) == @votes_for(choice)
      and other.amount(:votes(choice)) == other.votes_for(choice)
  }

  @ballots > other.ballots + allowance
    or @votes.any((choice, count) => count > other.votes_for(choice) + allowance)
}

pub fn Counts.equals(self, other: Counts) -> Bool {
  not @exceeds(other) and not other.exceeds(self)
}

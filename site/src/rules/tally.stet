// The notebook's counts of the sleepers.
import ./forecast { Prospect }
import ./verdicts { Verdict }

// How many seeds have each prospect. The chances come first, by year, and then the reasons.
pub fn of_prospects(prospects: [Prospect]) -> List<(Prospect, Int)> {
  claim result.sum(row => row.1) == prospects.size
  claim every row in result { 0 < row.1 == prospects.count(other => other == row.0) }
  claim every prospect in prospects { result.any(row => row.0 == prospect) }

  var counts = Map<Prospect, Int>()
  for done, prospect in prospects {
    invariant counts.values().sum() == done
    invariant every some_prospect: Prospect {
      (counts.get(some_prospect) else 0) == prospects[..done].count(other => other == some_prospect)
    }

    invariant every _, count in counts { count > 0 }

    counts.get_or_insert(prospect, 0) += 1
  }

  counts.map((prospect, count) => (prospect, count)).sorted_by(row => row.0.rank())
}

// How many seeds have each verdict, leaving out zeros.
pub fn of_verdicts(foretold: [Verdict?]) -> List<(Verdict, Int)> {
  claim result.sum(row => row.1) == foretold.count(verdict => verdict is not none)
  claim every row in result { 0 < row.1 == foretold.count(other => other == row.0) }
  claim every verdict in foretold { verdict is none or result.any(row => row.0 == verdict) }

  Verdict.all
    .map(verdict => (verdict, foretold.count(other => other == verdict)))
    .filter(row => row.1 > 0)
}

// Divides the listed problems into a section for each status.
import ./filter { Filter }
import ./history { Day }
import ./ledger { Ledger }
import ./problems { Patterns, Problem, rank }
import ./status { Standings, Status }
import ./totals { Totals }

part proofs/sections

// `first_place` is the number of problems in the sections before this one.
pub data Section { key status: Status, first_place: Int, problems: List<Problem> }

spec fn minutes_of(listed: [Problem]) -> Int { listed.sum(problem => problem.minutes()) }

pub fn Section.minutes(self) -> Int {
  claim result == minutes_of(@problems)

  @problems.sum(problem => problem.minutes())
}

// `ranked` has the costliest first, and minutes are recent from the day `since`.
pub fn sections_of(ranked: [Problem], standings: Standings, since: Day) -> List<Section> {
  require ranked.all(problem => standings.status(problem.suspect) is not none)
  claim result.sum(section => minutes_of(section.problems)) == minutes_of(ranked)

  // A problem is in the section for its status as often as it was listed, and is in no other.
  claim result.map(section => section.status) == [:ongoing, :quiet, :rare]
  claim every section in result {
    own = ranked.filter(problem => standings.status(problem.suspect) == section.status)
    if section.status == :ongoing {
      is_permutation(section.problems, own) and is_most_urgent_first(section.problems, since)
    } else {
      section.problems == own
    }
  }

  // The numbers run straight through.
  claim result[0].first_place == 0
  claim every next in 1..result.size {
    result[next].first_place == result[next - 1].first_place + result[next - 1].problems.size
  }

  urgent = by_urgency(having(:ongoing, ranked, standings), since)
  ongoing = Section { status: :ongoing, first_place: 0, problems: urgent }
  quiet = ongoing.followed_by(:quiet, having(:quiet, ranked, standings))
  rare = quiet.followed_by(:rare, having(:rare, ranked, standings))

  proof statuses_share_the_minutes(ranked, standings)
  [ongoing, quiet, rare]
}

fn Section.followed_by(self, next: Status, take problems: List<Problem>) -> Section {
  Section { status: next, first_place: @first_place + @problems.size, problems }
}

fn having(wanted: Status, ranked: [Problem], standings: Standings) -> List<Problem> {
  ranked.filter(problem => standings.status(problem.suspect) == wanted)
}

// Stretches come before the rest, and each of those goes by its recent minutes.
spec fn is_most_urgent_first(listed: [Problem], since: Day) -> Bool {
  every place in 1..listed.size {
    (above, below) = (listed[place - 1], listed[place])
    if (above.suspect is :stretch(_)) == (below.suspect is :stretch(_)) {
      above.minutes_since(since) >= below.minutes_since(since)
    } else {
      above.suspect is :stretch(_)
    }
  }
}

fn by_urgency(ongoing: [Problem], since: Day) -> List<Problem> {
  claim is_permutation(result, ongoing) and is_most_urgent_first(result, since)
  claim minutes_of(result) == minutes_of(ongoing)

  ongoing.sorted_by(it => (it.suspect is not :stretch(_), -it.minutes_since(since)))
}

// Whatever is hidden, no problem or minute falls between the sections. Every listed problem has a
// status, and the sections' minutes add up to "Lost to reruns".
pub proof fn nothing_is_left_out(ledger: Ledger, patterns: Patterns, filter: Filter, since: Day) {
  spec shown = filter.failures(ledger)
  spec ranked = rank(shown, patterns)
  spec standings = Standings(ledger, patterns, filter.days.last)
  claim every problem in ranked { standings.status(problem.suspect) is not none }
  claim sections_of(ranked, standings, since).sum(it => minutes_of(it.problems))
    == Totals(shown).minutes
}

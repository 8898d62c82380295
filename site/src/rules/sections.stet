// Divides the listed problems into a section for each status.
import ./history { Day }
import ./problems { Problem }
import ./status { Standings, Status }

// `first_place` is the number of problems in the sections before this one.
pub data Section { key status: Status, first_place: Int, problems: List<Problem> }

pub fn Section.minutes(self) -> Int { @problems.sum(problem => problem.minutes()) }

// `ranked` has the costliest first, and minutes are recent from the day `since`.
pub fn sections_of(ranked: [Problem], standings: Standings, since: Day) -> List<Section> {
  require ranked.all(problem => standings.status(problem.suspect) is not none)
  claim result.sum(section => section.minutes()) == ranked.sum(problem => problem.minutes())

  // A problem is in the section for its status as often as it was listed, and is in no other.
  claim result.map(section => section.status) == [:ongoing, :quiet, :rare]
  claim every section in result {
    own = ranked.filter(problem => standings.status(problem.suspect) == section.status)
    if section.status == :ongoing {
      is_permutation(section.problems, own) and is_most_urgent_first(section.problems, since)
    } else {
      section.problems == own
    }
  }

  // The numbers run straight through.
  claim result[0].first_place == 0
  claim every next in 1..result.size {
    result[next].first_place == result[next - 1].first_place + result[next - 1].problems.size
  }

  ongoing = by_urgency(having(:ongoing, ranked, standings), since)
  quiet = having(:quiet, ranked, standings)
  rare = having(:rare, ranked, standings)
  (first_quiet, first_rare) = (ongoing.size, ongoing.size + quiet.size)

  [
    Section { status: :ongoing, first_place: 0, problems: ongoing },
    Section { status: :quiet, first_place: first_quiet, problems: quiet },
    Section { status: :rare, first_place: first_rare, problems: rare },
  ]
}

fn having(wanted: Status, ranked: [Problem], standings: Standings) -> List<Problem> {
  ranked.filter(problem => standings.status(problem.suspect) == wanted)
}

// Real breakages come before the rest, and each of those goes by its recent minutes.
spec fn is_most_urgent_first(listed: [Problem], since: Day) -> Bool {
  every place in 1..listed.size {
    (above, below) = (listed[place - 1], listed[place])
    if (above.suspect.cause() == :breakage) == (below.suspect.cause() == :breakage) {
      above.minutes_since(since) >= below.minutes_since(since)
    } else {
      above.suspect.cause() == :breakage
    }
  }
}

fn by_urgency(ongoing: [Problem], since: Day) -> List<Problem> {
  ongoing.sorted_by(it => (it.suspect.cause() != :breakage, -it.minutes_since(since)))
}

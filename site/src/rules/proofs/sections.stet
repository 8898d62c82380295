// The lemma behind the claim that the sections' minutes add up.
part of sections

proof fn statuses_share_the_minutes(ranked: [Problem], standings: Standings) {
  require every problem in ranked { standings.status(problem.suspect) is not none }
  claim minutes_of(ranked)
    == minutes_of(ranked.filter(it => standings.status(it.suspect) == :ongoing))
      + minutes_of(ranked.filter(it => standings.status(it.suspect) == :quiet))
      + minutes_of(ranked.filter(it => standings.status(it.suspect) == :rare))

  if ranked.size > 0 {
    statuses_share_the_minutes(ranked[..ranked.size - 1], standings)
  }
}

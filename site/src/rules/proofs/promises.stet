// Why the winners can be counted years ahead, though seeds die and the others' places shift, and
// why a spring that has seedlings always has a winner.
part of promises

spec fn all_winners(seeds: [Seed], due: [Seed]) -> Int { wait.winners(seeds.size, seeds, due) }

// Taking out one seed that isn't due to sprout leaves the same winners.
proof fn one_death_changes_no_winner(all: [Seed], rest: [Seed], dead: Int, end: Int, due: [Seed]) {
  require 0 <= dead < all.size and rest.size == all.size - 1 and 0 <= end <= all.size
  require every i in 0..rest.size {
    rest[i] == all[if i < dead { i } else { i + 1 }]
  }

  require not due.has(all[dead])
  decreases end
  claim wait.winners(end, all, due)
    == wait.winners(if end <= dead { end } else { end - 1 }, rest, due)

  if end > 0 {
    one_death_changes_no_winner(all, rest, dead, end - 1, due)
    prove every i in 0..all.size {
      if i != dead {
        all[i] == rest[if i < dead { i } else { i - 1 }]
      }
    }
  }
}

// The seeds before `end` that sleep on.
spec fn survivors(seeds: [Seed], fates: [Fate], end: Int) -> [Seed] {
  range_list(0, end).filter(i => fates.get(i) is some(:sleeps(_))).filter_map(i => seeds.get(i))
}

proof fn the_dead_change_no_winner(seeds: [Seed], fates: [Fate], end: Int, due: [Seed]) {
  require 0 <= end <= seeds.size and fates.size == seeds.size
  require every i, seed in seeds { fates[i] is :sleeps(_) or not due.has(seed) }
  decreases end
  claim all_winners(survivors(seeds, fates, end) + seeds[end..], due) == all_winners(seeds, due)

  if end > 0 {
    the_dead_change_no_winner(seeds, fates, end - 1, due)
    kept = survivors(seeds, fates, end - 1)
    (all, rest) = (kept + seeds[end - 1..], survivors(seeds, fates, end) + seeds[end..])
    if fates[end - 1] is not :sleeps(_) {
      one_death_changes_no_winner(all, rest, kept.size, all.size, due)
    }
  }
}

proof fn just_the_winners_bloom(seeds: [Seed], fates: [Fate], end: Int, due: [Seed]) {
  require spring.winners_are_best_fed(seeds, fates) and spring.losers_had_a_rival(seeds, fates)
  require every i, seed in seeds { has_sprouted(fates[i]) == due.has(seed) }
  require 0 <= end <= seeds.size
  decreases end
  claim fates[..end].count(fate => fate == :blooms) == wait.winners(end, seeds, due)

  if end > 0 {
    just_the_winners_bloom(seeds, fates, end - 1, due)
    prove (fates[end - 1] == :blooms) == wait.wins(end - 1, seeds, due)
  }
}

// The best fed of the seedlings has no rival that outranks it.
proof fn one_seedling_always_wins(seeds: [Seed], fates: [Fate]) {
  require spring.losers_had_a_rival(seeds, fates)
  require any i in 0..seeds.size { has_sprouted(fates[i]) }
  claim fates.has(:blooms)

  prove fates[best_seedling(seeds, fates, seeds.size)] == :blooms
}

// The place of the seedling that outranks all the others among the first few seeds, or else -1.
spec fn best_seedling(seeds: [Seed], fates: [Fate], count: Int) -> Int {
  require 0 <= count <= seeds.size and fates.size == seeds.size
  decreases count
  claim -1 <= result < count and (result == -1 or has_sprouted(fates[result]))
  claim every i in 0..count {
    if has_sprouted(fates[i]) and i != result {
      result >= 0 and not spring.outranks(seeds, i, result)
    }
  }

  if count == 0 { return -1 }
  (best, last) = (best_seedling(seeds, fates, count - 1), count - 1)
  if has_sprouted(fates[last]) and (best == -1 or spring.outranks(seeds, last, best)) {
    last
  } else {
    best
  }
}

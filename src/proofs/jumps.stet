// Why `longest_chain` finds a chain that can be driven, and that no other is longer.
part of jumps

spec fn are_drivable(chains: [Chain], fixes: [Fix], max_speed: F64) -> Bool {
  chains.size <= fixes.size and every index, chain in chains {
    if chain.previous is some(previous) {
      previous < index and is_within_speed(fixes[previous], fixes[index], max_speed)
    }
  }
}

// A chain's rank is one more than that of the chain that it extends.
spec fn are_ranked(chains: [Chain]) -> Bool {
  every index, chain in chains {
    if chain.previous is some(previous) {
      previous < index and chain.rank == chains[previous].rank + 1
    } else {
      chain.rank == 0
    }
  }
}

// Each fix is listed under its own rank, and no other.
spec fn are_grouped(ranks: [List<Size>], chains: [Chain]) -> Bool {
  (every index, chain in chains { chain.rank < ranks.size and ranks[chain.rank].has(index) })
    and every rank, members in ranks {
      every index in members { index < chains.size and chains[index].rank == rank }
    }
}

// Each fix outranks all those that it can be reached from.
spec fn are_longest(chains: [Chain], fixes: [Fix], max_speed: F64) -> Bool {
  chains.size <= fixes.size and every later in 0..chains.size {
    every earlier in 0..later {
      if is_within_speed(fixes[earlier], fixes[later], max_speed) {
        chains[earlier].rank < chains[later].rank
      }
    }
  }
}

spec fn is_reached_from(members: [Size], fix: Fix, fixes: [Fix], max_speed: F64) -> Bool {
  any index in members {
    index < fixes.size and is_within_speed(fixes[index], fix, max_speed)
  }
}

// The first rank that the next fix can't be reached from is above all those that it can.
proof fn rank_is_highest(
  rank: Size,
  ranks: [List<Size>],
  chains: [Chain],
  fixes: [Fix],
  max_speed: F64,
) {
  require chains.size < fixes.size
  require are_drivable(chains, fixes, max_speed), are_ranked(chains), are_grouped(ranks, chains)
  require rank >= ranks.size
    or not is_reached_from(ranks[rank], fixes[chains.size], fixes, max_speed)

  claim every from in 0..chains.size {
    if has_no_shortcut(fixes, max_speed)
        and is_within_speed(fixes[from], fixes[chains.size], max_speed) {
      chains[from].rank < rank
    }
  } by {
    lower_ranks_reach(from, rank, ranks, chains, fixes, max_speed)
  }
}

// If the next fix can be reached from the one at `from`, it can from every rank up to that one's.
proof fn lower_ranks_reach(
  from: Size,
  rank: Size,
  ranks: [List<Size>],
  chains: [Chain],
  fixes: [Fix],
  max_speed: F64,
) {
  require from < chains.size < fixes.size, has_no_shortcut(fixes, max_speed)
  require are_drivable(chains, fixes, max_speed), are_ranked(chains), are_grouped(ranks, chains)
  require is_within_speed(fixes[from], fixes[chains.size], max_speed)
  decreases from

  claim if rank <= chains[from].rank {
    is_reached_from(ranks[rank], fixes[chains.size], fixes, max_speed)
  }

  if chains[from].previous is some(previous) {
    lower_ranks_reach(previous, rank, ranks, chains, fixes, max_speed)
  }
}

proof fn no_chain_is_longer(ranks: [List<Size>], chains: [Chain], fixes: [Fix], max_speed: F64) {
  require chains.size == fixes.size, are_grouped(ranks, chains)

  claim every other: List<Size> {
    if are_longest(chains, fixes, max_speed) and is_chain(other, fixes, max_speed) {
      other.size <= ranks.size
    }
  } by {
    chains_climb(other, other.size - 1, chains, fixes, max_speed)
  }
}

// Any chain at all goes up a rank with each fix.
proof fn chains_climb(other: [Size], k: Int, chains: [Chain], fixes: [Fix], max_speed: F64) {
  require chains.size == fixes.size, are_longest(chains, fixes, max_speed)
  require is_chain(other, fixes, max_speed), k < other.size

  claim if k >= 0 { chains[other[k]].rank >= k }

  if k > 0 { chains_climb(other, k - 1, chains, fixes, max_speed) }
}

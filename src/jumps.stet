// Drops the fixes that have no position, and those that a truck couldn't have driven to.
//
// Comparing each fix with the last one kept would trust the first fix, which is the likeliest to be
// wrong. So this finds the longest chain of fixes in which each can be reached from the one before.
import ./fix { Fix }

part proofs/jumps

// The speed is in meters per second.
pub fn can_reach(from: Fix, to: Fix, max_speed: F64) -> Bool {
  claim result == is_within_speed(from, to, max_speed)

  (to.position - from.position).length() <= max_speed * from.seconds_until(to)
}

// The speed limit as the claims have it. It calls none of this program's code, so that a slip in
// `can_reach` or its helpers can't change both.
pub spec fn is_within_speed(from: Fix, to: Fix, max_speed: F64) -> Bool {
  opaque
  (east, north) = (to.position.east - from.position.east, to.position.north - from.position.north)
  (east * east + north * north).sqrt() <= max_speed * (to.time - from.time).float_seconds()
}

// Whatever the formula, a step that's too long even along one axis is refused, and one that's short
// enough even by way of both axes isn't. The margins are for rounding.
pub proof fn speed_is_judged_fairly(from: Fix, to: Fix, max_speed: F64) {
  spec east = to.position.east - from.position.east
  spec north = to.position.north - from.position.north
  spec allowed = max_speed * (F64(to.time.micros() - from.time.micros()) / 1e6)

  require east.abs() <= 1e8, north.abs() <= 1e8  // That's more than the way round the earth.

  claim if can_reach(from, to, max_speed) {
    max(east.abs(), north.abs()) * 0.999999 - 1e-6 <= allowed
  }

  claim if (east.abs() + north.abs()) * 1.000001 + 1e-6 <= allowed {
    can_reach(from, to, max_speed)
  }

  spec length = (east * east + north * north).sqrt()
  prove max(east.abs(), north.abs()) * 0.999999 - 1e-6 <= length
  prove length <= (east.abs() + north.abs()) * 1.000001 + 1e-6
  prove can_reach(from, to, max_speed) == (length <= allowed)
}

// The indexes rise, and each one's fix can be reached from the one before.
pub spec fn is_chain(kept: [Size], fixes: [Fix], max_speed: F64) -> Bool {
  (every index in kept { index < fixes.size }) and every k in 1..kept.size {
    kept[k - 1] < kept[k] and is_within_speed(fixes[kept[k - 1]], fixes[kept[k]], max_speed)
  }
}

// Each fix can be reached from the one before it.
pub spec fn has_no_jump(fixes: [Fix], max_speed: F64) -> Bool {
  every k in 1..fixes.size { is_within_speed(fixes[k - 1], fixes[k], max_speed) }
}

// What can be reached by way of another fix can be reached directly. That's so of exact distances,
// so only rounding could break it, on a straight drive at the very limit.
pub spec fn has_no_shortcut(fixes: [Fix], max_speed: F64) -> Bool {
  every c in 0..fixes.size {
    every b in 0..c {
      every a in 0..b {
        if is_within_speed(fixes[a], fixes[b], max_speed)
            and is_within_speed(fixes[b], fixes[c], max_speed) {
          is_within_speed(fixes[a], fixes[c], max_speed)
        }
      }
    }
  }
}

// The best chain that ends at some fix: the fix before it, the number of fixes before it, and the
// meters that it covers.
data Chain { previous: Size?, rank: Size, length: F64 }

// Takes one truck's fixes in order of time, and returns the indexes of those to keep.
pub fn plausible(fixes: [Fix], max_speed: F64) -> List<Size> {
  claim is_chain(result, fixes, max_speed)

  // No lost fix is kept, and the rest are chosen as if those had never come.
  spec others = fixes.filter(fix => not fix.is_lost)
  claim every index in result { not fixes[index].is_lost }
  claim identical(
    result.map(index => fixes[index]),
    longest_chain(others, max_speed).map(k => others[k]),
  )

  var located = List<Fix>(), indexes = List<Size>()
  for index, fix in fixes {
    invariant identical(located, fixes[..index].filter(each => not each.is_lost))
    invariant located.size == indexes.size
      and every k, at in indexes { at < index and identical(located[k], fixes[at]) }

    invariant every later in 0..indexes.size {
      every earlier in 0..later { indexes[earlier] < indexes[later] }
    }

    if fix.is_lost { continue }
    located.push(fix)
    indexes.push(index)
  }

  longest_chain(located, max_speed).map(k => indexes[k])
}

// Of the ways to keep the most fixes, this takes the shortest drive, so a spike loses to the good
// fix beside it.
fn longest_chain(fixes: [Fix], max_speed: F64) -> List<Size> {
  claim is_chain(result, fixes, max_speed)

  // No more are dropped than have to be.
  claim if fixes.size > 0 { result.size > 0 }
  claim if has_no_jump(fixes, max_speed) { result.size == fixes.size }
  claim if has_no_shortcut(fixes, max_speed) {
    every other: List<Size> {
      if is_chain(other, fixes, max_speed) { other.size <= result.size }
    }
  }

  var chains = List<Chain>()

  // ranks[n] has the fixes whose best chain has n fixes before them.
  var ranks = List<List<Size>>()
  for index, fix in fixes {
    invariant chains.size == index and are_drivable(chains, fixes, max_speed)

    // The ranks and the chains agree, so the number of ranks is the size of the longest chain.
    invariant are_ranked(chains) and are_grouped(ranks, chains)
    invariant if has_no_jump(fixes, max_speed) {
      ranks.size == index and (index == 0 or chains[index - 1].rank == index - 1)
    }

    invariant if has_no_shortcut(fixes, max_speed) { are_longest(chains, fixes, max_speed) }

    rank = rank_of(fix, ranks, fixes, max_speed)
    proof rank_is_highest(rank, ranks, chains, fixes, max_speed)
    rivals: [Size] = if rank > 0 { ranks[rank - 1] } else { [] }
    chains.push(shortest_chain(fix, rivals, chains, fixes, max_speed))
    if rank == ranks.size { ranks.push([]) }
    ranks[rank].push(index)
  }

  proof no_chain_is_longer(ranks, chains, fixes, max_speed)
  longest = ranks.last() else return []
  last = longest.min_by(index => chains[index].length) else panic("no rank is empty")
  follow(last, chains)
}

// A fix that can be reached from one rank can be reached from every lower one, by leaving out
// stops. So a binary search finds the first that it can't. Most fixes just extend the longest
// chain.
fn rank_of(fix: Fix, ranks: [List<Size>], fixes: [Fix], max_speed: F64) -> Size {
  claim result <= ranks.size
  claim if result > 0 { is_reached_from(ranks[result - 1], fix, fixes, max_speed) }
  claim if result < ranks.size {
    not is_reached_from(ranks[result], fix, fixes, max_speed)
      and not is_reached_from(ranks[ranks.size - 1], fix, fixes, max_speed)
  }

  if ranks.last() is some(top) and top.any(index => can_reach(fixes[index], fix, max_speed)) {
    return ranks.size
  }

  ranks.partition_point(rank => rank.any(index => can_reach(fixes[index], fix, max_speed)))
}

fn shortest_chain(
  fix: Fix,
  rivals: [Size],
  chains: [Chain],
  fixes: [Fix],
  max_speed: F64,
) -> Chain {
  claim if result.previous is some(previous) {
    previous < chains.size
      and previous < fixes.size
      and is_within_speed(fixes[previous], fix, max_speed)
      and rivals.has(previous)
      and result.rank == chains[previous].rank + 1
  } else {
    result.rank == 0 and not is_reached_from(rivals, fix, fixes, max_speed)
  }

  var best = Chain { previous: none, rank: 0, length: 0 }
  for rival in rivals {
    if not can_reach(fixes[rival], fix, max_speed) { continue }
    length = chains[rival].length + (fix.position - fixes[rival].position).length()
    if best.previous is none or length < best.length {
      best = Chain { previous: rival, rank: chains[rival].rank + 1, length }
    }
  }

  best
}

// Lists the chain that ends at `last`, from its start.
fn follow(last: Size, chains: [Chain]) -> List<Size> {
  require last < chains.size

  claim every index in result { index < chains.size }
  claim every k in 1..result.size { chains[result[k]].previous == result[k - 1] }
  claim if are_ranked(chains) { result.size == chains[last].rank + 1 }

  var kept: List<Size> = [last]
  while chains[kept[kept.size - 1]].previous is some(previous) {
    invariant if are_ranked(chains) {
      chains[kept[kept.size - 1]].rank + kept.size == chains[last].rank + 1
    }

    kept.push(previous)
  }

  kept.reverse()
  kept
}

// Finds the relay chains with the fewest hops. Masts are known by their numbers here.

// A clear link, in one direction.
pub data Hop { from: Size, to: Size }

// The masts along the way, with both ends.
pub type Chain = List<Size>

pub spec fn is_chain(hops: [Hop], masts: [Size], start: Size, end: Int) -> Bool {
  masts.size > 0
    and masts[0] == start
    and masts[masts.size - 1] == end
    and every i in 1..masts.size { hops.has(Hop { from: masts[i - 1], to: masts[i] }) }
}

// Whether going by `hop` would give no shorter chain to its far end than the one that's known.
spec fn is_settled(chains: [Chain?], hop: Hop) -> Bool {
  hop.from < chains.size
    and hop.to < chains.size
    and if chains[hop.from] is some(near) {
      chains[hop.to] is some(far) and far.size <= near.size + 1
    }
}

spec fn are_chains(hops: [Hop], chains: [Chain?], start: Size) -> Bool {
  start < chains.size
    and chains[start] is some(own)
    and own.size == 1
    and every end, known in chains {
      if known is some(chain) { is_chain(hops, chain, start, end) }
    }
}

// Returns a shortest chain from `start` to each mast, or none for a mast that can't be reached.
pub fn chains_from(start: Size, mast_count: Size, hops: [Hop]) -> List<Chain?> {
  require start < mast_count, hops.all(hop => hop.from < mast_count and hop.to < mast_count)
  claim result.size == mast_count
  claim every end, known in result {
    if known is some(chain) { is_chain(hops, chain, start, end) }
  }

  claim every rival: [Size] {
    every end in 0..mast_count {
      if is_chain(hops, rival, start, end) {
        result[end] is some(chain) and chain.size <= rival.size
      }
    }
  }

  var chains = List<Chain?>.filled(mast_count, none)
  chains[start] = [start]
  var has_improved = true
  while has_improved {
    // The search ends after a pass that shortened nothing, and then every hop is settled.
    invariant has_improved or every hop in hops { is_settled(chains, hop) }

    has_improved = false
    for done, hop in hops {
      invariant has_improved or every earlier in hops[..done] { is_settled(chains, earlier) }

      near = chains[hop.from] else continue
      if chains[hop.to] is some(far) and far.size <= near.size + 1 { continue }
      chains[hop.to] = near + [hop.to]
      has_improved = true
    }
  }

  prove every rival: [Size] {
    every end in 0..mast_count {
      if is_chain(hops, rival, start, end) {
        chains[end] is some(chain) and chain.size <= rival.size
      }
    }
  } by {
    if is_chain(hops, rival, start, end) {
      none_is_shorter(hops, chains, start, rival, rival.size - 1)
    }
  }

  chains
}

// Once every hop is settled, each mast along any chain has a known chain that's no longer.
proof fn none_is_shorter(hops: [Hop], chains: [Chain?], start: Size, rival: [Size], step: Int) {
  require are_chains(hops, chains, start), every hop in hops { is_settled(chains, hop) }
  require 0 <= step < rival.size, is_chain(hops, rival, start, rival[rival.size - 1])
  claim rival[step] < chains.size and chains[rival[step]] is some(chain) and chain.size <= step + 1

  if step > 0 { none_is_shorter(hops, chains, start, rival, step - 1) }
}

pub spec fn has_no_repeats(chain: [Size]) -> Bool {
  every j in 0..chain.size {
    every i in 0..j { chain[i] != chain[j] }
  }
}

// A chain that came back to a mast would be shorter without that loop.
pub proof fn shortest_has_no_repeats(hops: [Hop], chain: [Size], start: Size, end: Size) {
  require is_chain(hops, chain, start, end)
  require every rival: [Size] {
    if is_chain(hops, rival, start, end) { chain.size <= rival.size }
  }

  claim has_no_repeats(chain)

  prove every j in 0..chain.size {
    every i in 0..j { chain[i] != chain[j] }
  } by {
    if chain[i] == chain[j] { prove is_chain(hops, chain[..i] + chain[j..], start, end) }
  }
}

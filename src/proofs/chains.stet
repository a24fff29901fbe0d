part of chains

// The strength of the strongest chain that passes only through the first `rounds` options.
spec fn after_rounds(counts: Grid, rounds: Int, a: Int, b: Int) -> Int {
  require 0 <= rounds <= counts.size(), 0 <= a < counts.size(), 0 <= b < counts.size()
  decreases rounds
  claim result >= victory(counts, a, b)

  if rounds == 0 { return victory(counts, a, b) }
  via = rounds - 1
  max(
    after_rounds(counts, via, a, b),
    min(after_rounds(counts, via, a, via), after_rounds(counts, via, via, b)),
  )
}

spec fn is_round(counts: Grid, best: Grid, rounds: Int) -> Bool {
  best.size() == counts.size() and 0 <= rounds <= counts.size() and every a in 0..counts.size() {
    every b in 0..counts.size() { best.at(a, b) == after_rounds(counts, rounds, a, b) }
  }
}

pub proof fn chain_exists(counts: Grid, chain: [Int], from: Int, to: Int, strength: Int) {
  require is_chain(counts, chain, from, to, strength)
  claim has_chain(counts, from, to, strength)
}

pub proof fn chains_weaken(counts: Grid, a: Int, b: Int, strength: Int, weaker: Int) {
  require has_chain(counts, a, b, strength), weaker <= strength
  claim has_chain(counts, a, b, weaker)
}

pub proof fn chains_join(counts: Grid, a: Int, b: Int, c: Int, strength: Int) {
  require has_chain(counts, a, b, strength), has_chain(counts, b, c, strength)
  claim has_chain(counts, a, c, strength)

  prove every first: AnyChain {
    every second: AnyChain {
      if is_chain(counts, first.options, a, b, strength)
          and is_chain(counts, second.options, b, c, strength) {
        has_chain(counts, a, c, strength)
      }
    }
  } by {
    chain_exists(counts, first.options + second.options[1..], a, c, strength)
  }
}

// Every strength that a round finds belongs to a real chain.
proof fn round_has_chain(counts: Grid, rounds: Int, a: Int, b: Int, strength: Int) {
  require 0 <= rounds <= counts.size(), 0 <= a < counts.size(), 0 <= b < counts.size()
  require 0 < strength <= after_rounds(counts, rounds, a, b)
  decreases rounds
  claim has_chain(counts, a, b, strength)

  via = rounds - 1
  if rounds == 0 {
    chain_exists(counts, [a, b], a, b, strength)
  } else if strength <= after_rounds(counts, via, a, b) {
    round_has_chain(counts, via, a, b, strength)
  } else {
    round_has_chain(counts, via, a, via, strength)
    round_has_chain(counts, via, via, b, strength)
    chains_join(counts, a, via, b, strength)
  }
}

// Going by way of an option that has had its round gains nothing more.
proof fn round_is_closed(counts: Grid, rounds: Int, a: Int, b: Int, c: Int) {
  require 0 <= b < rounds <= counts.size(), 0 <= a < counts.size(), 0 <= c < counts.size()
  decreases rounds
  claim after_rounds(counts, rounds, a, c)
    >= min(after_rounds(counts, rounds, a, b), after_rounds(counts, rounds, b, c))

  via = rounds - 1
  if b < via {
    round_is_closed(counts, via, a, b, c)
    round_is_closed(counts, via, a, b, via)
    round_is_closed(counts, via, via, b, c)
  }
}

// So after the last round, no chain is stronger than what was found.
proof fn chain_is_no_stronger(counts: Grid, chain: [Int], a: Int, b: Int, strength: Int) {
  require 0 <= a < counts.size(), 0 <= b < counts.size(), is_chain(counts, chain, a, b, strength)
  decreases chain.size
  claim strength <= after_rounds(counts, counts.size(), a, b)

  before = chain[chain.size - 2]
  if chain.size > 2 {
    chain_is_no_stronger(counts, chain[..chain.size - 1], a, before, strength)
    round_is_closed(counts, counts.size(), a, before, b)
  }
}

proof fn last_round_is_strongest(counts: Grid, best: Grid) {
  require is_round(counts, best, counts.size())
  claim are_strengths_of(counts, best)

  prove every a in 0..counts.size() {
    every b in 0..counts.size() {
      if best.at(a, b) > 0 { has_chain(counts, a, b, best.at(a, b)) }
    }
  } by {
    round_has_chain(counts, counts.size(), a, b, best.at(a, b))
  }

  prove every a in 0..counts.size() {
    every b in 0..counts.size() {
      every chain: AnyChain {
        if is_chain(counts, chain.options, a, b, best.at(a, b) + 1) { false }
      }
    }
  } by {
    chain_is_no_stronger(counts, chain.options, a, b, best.at(a, b) + 1)
  }
}

// The start of a chain, which may have no victories yet.
spec fn is_start(counts: Grid, chain: [Int], from: Int, strength: Int) -> Bool {
  chain.size >= 1
    and chain[0] == from
    and every i in 1..chain.size { is_link(counts, chain[i - 1], chain[i], strength) }
}

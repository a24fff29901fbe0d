import ./head_to_head
import ./samples { Cells, counts_from, textbook_vote }

test "the textbook example has the textbook's strengths" {
  best = strengths(head_to_head.count(textbook_vote()))
  expect Grid.filled_by(5, (a, b) => if a == b { 0 } else { best.at(a, b) }).rows == [
    [0, 28, 28, 30, 24],
    [25, 0, 28, 33, 24],
    [25, 29, 0, 29, 24],
    [25, 28, 28, 0, 24],
    [25, 28, 28, 31, 0],
  ]
}

// Tries every chain of up to `links` victories.
fn slow_strength(counts: Grid, from: Int, to: Int, links: Int) -> Int {
  var best = 0
  for next in 0..counts.size() {
    ballots = counts.at(from, next)
    if links == 0 or ballots <= counts.at(next, from) { continue }
    onward = if next == to { ballots } else { slow_strength(counts, next, to, links - 1) }
    best = max(best, min(ballots, onward))
  }

  best
}

test "the strengths are those found by trying every chain" (cells: Cells) {
  counts = counts_from(cells)
  expect strengths(counts) == Grid.filled_by(5, (a, b) => Size(slow_strength(counts, a, b, 5)))
}

test "the textbook example has the textbook's chains" {
  counts = head_to_head.count(textbook_vote())
  best = strengths(counts)
  expect strongest(counts, best, 0, 1) == [0, 3, 2, 1]
  expect strongest(counts, best, 4, 3) == [4, 3]
  expect strongest(counts, best, 4, 1) == [4, 3, 2, 1]
  expect strongest(counts, best, 0, 3) == [0, 3]
}

test "a strongest chain is found, and none of them is shorter" (cells: Cells) {
  counts = counts_from(cells)
  best = strengths(counts)
  for from in 0..5 {
    for to in 0..5 {
      chain = strongest(counts, best, from, to) else {
        expect slow_strength(counts, from, to, 5) == 0
        continue
      }

      expect slow_strength(counts, from, to, chain.size - 2) < best.at(from, to)
    }
  }
}

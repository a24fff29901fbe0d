// Makes up votes. They're written as saved votes, so that they're read like any other.
import random
import ./vote { keep_discussing }

pub data VoteSize { proposals: Size, voters: Size }

// A vote depends only on its size, the seed and its own number.
pub fn vote_text(size: VoteSize, seed: Int, number: Int) -> Text {
  var rng = random.stream(seed, number)
  options = List.filled_by(size.proposals, i => "p{i + 1}") + [keep_discussing]
  var text = "vote: Generated vote {number}, seed {seed}\noptions: {options.join(", ")}\n"
  for voter in 1..=size.voters { text.add("v{voter}: {ranking(edit rng, options)}\n") }
  text
}

// Half the voters rank everything, and the others stop at a random place. One option in eight is
// ranked equal to the one before it.
fn ranking(edit rng: random.Rng, options: [Text]) -> Text {
  count = if rng.below(2) == 0 { options.size } else { 1 + rng.below(options.size) }
  var text = ""
  for i, name in rng.sample(options, count) {
    if i > 0 {
      text.add(if rng.below(8) == 0 { " = " } else { " > " })
    }

    text.add(name)
  }

  text
}

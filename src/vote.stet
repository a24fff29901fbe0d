// A vote, as it was cast.

pub const keep_discussing = "discuss"

// The ranking lists tiers, best first, and the options in a tier are ranked equal.
pub data Ballot { voter: Text, ranking: List<List<Text>> }

pub data Vote {
  title: Text,
  options: List<Text>,
  ballots: List<Ballot>,  // Only those that count
  replaced: Size = 0,     // How many more were sent, and replaced by their voters
} where options.has(keep_discussing), has_no_repeats(options)

fn has_no_repeats(options: [Text]) -> Bool {
  every b in 0..options.size {
    every a in 0..b { options[a] != options[b] }
  }
}

pub fn Vote.names(self, positions: [Size]) -> List<Text> {
  claim result.size == positions.size
  claim every i in 0..positions.size { result[i] == @options[positions[i]] }

  positions.map(position => @options[position])
}

pub fn Vote.position(self, name: Text) -> Size {
  claim result < @options.size and @options[result] == name

  @options.find(name) else panic("it's one of the options")
}

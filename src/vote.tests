import sim
import tasks

// Whether a vote with these options can be made, or is stopped by its run-time check.
fn is_accepted(options: Str) -> Bool {
  sim.allow_panics(1)
  names = options.words().map(name => Text(name))
  tasks.isolated(() => { _ = Vote { title: "Test", options: names, ballots: [] } }) catch _ {
    return false
  }

  true
}

test is_accepted {
  "discuss"         => true
  "a discuss b"     => true
  ""                => false
  "a b"             => false
  "a a discuss"     => false
  "a discuss a"     => false
  "discuss a b b"   => false
  "discuss discuss" => false
}

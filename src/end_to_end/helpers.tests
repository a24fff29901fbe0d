// The tests in this folder run the real main and the real Python code, on a simulated machine. Each
// file has those of one command, or of one rule that several commands follow.
import server/scenarios { CommandResult, run_command, write_file }
import ../main

pub const lunch = "vote: Lunch\noptions: soup\nann: soup\n"

const sample_votes = embed "../../votes/"

pub fn with_tool(scene: fn()) {
  scenarios.run(main.main, autostart: false, files: [("lunch", lunch)], scene)
}

pub fn write_sample_votes() {
  for (name, contents) in sample_votes { write_file(name, contents) }
}

pub fn run_on(command: Str, vote: Str) -> CommandResult {
  write_file("x.vote", vote)
  run_command("{command} x.vote")
}

pub fn run_decide(rules: Str, vote: Str) -> CommandResult {
  write_file("council.rules", rules)
  write_file("x.vote", vote)
  run_command("decide council.rules x.vote")
}

// What a command gives when it refuses a file, and prints no report.
pub fn refusal_for(mistake: Str) -> CommandResult {
  CommandResult { exit_code: 1, stderr: "council: {mistake}\n" }
}

// The council command: it reads the command line and the files, and prints the reports.
import cli
import io
import printf
import ./decision_report
import ./explain { indented }
import ./generate { VoteSize }
import ./legacy { Legacy, Mistake }
import ./meeting { Meeting }
import ./recount { Recount }
import ./recount_report
import ./schulze
import ./summary { Summary }
import ./vote { Vote }

// Tallies a council's ranked ballots by the Schulze method.
type Command =
  | tally(file: cli.File)                    // find the winners of a saved vote
  | recount(files: Files)                    // compare saved votes' old and new results
  | simulate(Simulation)                     // do the same for generated votes
  | decide(rules: cli.File, vote: cli.File)  // decide a saved vote under the council's rules

type Files = List<cli.File> where it.size > 0

data Simulation {
  votes: Size = 10,     // how many votes to generate
  proposals: Size = 4,  // how many proposals each has, besides "discuss"
  voters: Size = 9,     // how many ballots each has
  seed: Int = 1,        // the same seed gives the same votes
  summary: Bool,        // print only the totals
}

Command is cli.Cli
Simulation is cli.Cli

fn shown_name(file: cli.File) -> Text { printf.replace_control_chars(file.text()) }

fn report_mistake(file: cli.File, mistake: Mistake) {
  io.print_error("council: {shown_name(file)}:{mistake.line}: {mistake.message}")
}

// Returns none if the file can't be read, after saying why.
fn read_text(file: cli.File) -> Text? {
  io.read_text(file.path()) catch e {
    io.print_error("council: {e.unquoted()}")
    return none
  }
}

// Returns none if the file can't be used, after saying why.
fn read_vote(file: cli.File) -> Vote? {
  Legacy.parse(try read_text(file)) catch mistake {
    report_mistake(file, mistake)
    return none
  }
}

// Returns none if either file can't be used, after saying why.
fn read_meeting(rules: cli.File, vote: cli.File) -> Meeting? {
  Legacy.parse_meeting(try read_text(rules), try read_text(vote)) catch e {
    match e {
      :in_rules(mistake) => report_mistake(rules, mistake)
      :in_vote(mistake) => report_mistake(vote, mistake)
    }

    return none
  }
}

fn print(lines: [Text]) {
  for line in lines { Console.print(line) }
}

fn tally(file: cli.File) -> u8 {
  vote = read_vote(file) else return 1
  print(explain.tally_report(vote, schulze.tally(vote)))
  0
}

fn decide(rules: cli.File, vote: cli.File) -> u8 {
  meeting = read_meeting(rules, vote) else return 1
  print(decision_report.describe(meeting))
  0
}

fn recount_into(edit summary: Summary, vote: Vote) -> Recount {
  recount = Recount.new(vote, Legacy.tally(vote))
  summary.add(recount)
  recount
}

fn print_recount(heading: Str, vote: Vote, recount: Recount) {
  Console.print(heading)
  print(indented(recount_report.describe(vote, recount)) + [""])
}

// One bad file doesn't stop the others from being recounted.
fn recount_saved(files: [cli.File]) -> u8 {
  var summary = Summary.new(), skipped = 0
  for file in files {
    vote = read_vote(file) else {
      skipped += 1
      continue
    }

    recount = recount_into(edit summary, vote)
    print_recount("{shown_name(file)}: {explain.heading(vote)}", vote, recount)
  }

  print(summary.lines())
  if skipped == 0 { return 0 }
  Console.print("Left out {skipped.with_noun("file", "files")} that couldn't be read.")
  1
}

// A changed vote is printed with its ballots, so that it can be checked by hand or saved.
fn recount_generated(simulation: Simulation) -> u8 {
  size = VoteSize { proposals: simulation.proposals, voters: simulation.voters }
  var summary = Summary.new()
  for number in 1..=simulation.votes {
    text = generate.vote_text(size, simulation.seed, number)
    vote = Legacy.parse(text) catch _ { panic("a generated vote has no mistakes") }
    recount = recount_into(edit summary, vote)
    if recount.has_changed() and not simulation.summary { print_recount(text, vote, recount) }
  }

  print(summary.lines())
  0
}

fn main() -> u8 {
  command = cli.read<Command>("council") catch e { return cli.report(e) }
  match command {
    :tally(file) => tally(file)
    :recount(files) => recount_saved(files)
    :simulate(simulation) => recount_generated(simulation)
    :decide(rules, vote) => decide(rules, vote)
  }
}

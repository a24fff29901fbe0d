// The council command: it reads the command line and the files, and prints the reports.
import cli
import io
import printf
import ./explain { indented }
import ./legacy { Legacy, Mistake }
import ./recount { Recount }
import ./recount_report
import ./schulze
import ./summary { Summary }
import ./vote { Vote }

// Tallies a council's ranked ballots by the Schulze method.
type Command =
  | tally(file: cli.File)  // find the winners of a saved vote
  | recount(files: Files)  // compare saved votes' old and new results

type Files = List<cli.File> where it.size > 0

Command is cli.Cli

// Returns none if the file can't be used, after saying why.
fn read_vote(file: cli.File) -> Vote? {
  Legacy.parse(io.read_text(file.path())) catch e {
    io.print_error(match e {
      io.Error(error) => "council: {error.unquoted()}"
      Mistake(mistake) => "council: {file.text()}:{mistake.line}: {mistake.message}"
    })

    return none
  }
}

fn print(lines: [Text]) {
  for line in lines { Console.print(line) }
}

fn tally(file: cli.File) -> u8 {
  vote = read_vote(file) else return 1
  print(explain.tally_report(vote, schulze.tally(vote)))
  0
}

// One bad file doesn't stop the others from being recounted.
fn recount_saved(files: [cli.File]) -> u8 {
  var summary = Summary.new(), skipped = 0
  for file in files {
    vote = read_vote(file) else {
      skipped += 1
      continue
    }

    recount = Recount.new(vote, Legacy.tally(vote))
    summary.add(recount)
    Console.print("{printf.replace_control_chars(file.text())}: {explain.heading(vote)}")
    print(indented(recount_report.describe(vote, recount)) + [""])
  }

  print(summary.lines())
  if skipped == 0 { return 0 }
  Console.print("Left out {skipped.with_noun("file", "files")} that couldn't be read.")
  1
}

fn main() -> u8 {
  command = cli.read<Command>("council") catch e { return cli.report(e) }
  match command {
    :tally(file) => tally(file)
    :recount(files) => recount_saved(files)
  }
}

// The council command: it reads the command line and the files, and prints the reports.
import cli
import io
import ./explain
import ./legacy { Legacy, Mistake }
import ./schulze
import ./vote { Vote }

// Tallies a council's ranked ballots by the Schulze method.
type Command =
  | tally(file: cli.File)  // find the winners of a saved vote

Command is cli.Cli

// Returns none if the file can't be used, after saying why.
fn read_vote(file: cli.File) -> Vote? {
  Legacy.parse(io.read_text(file.path())) catch e {
    io.print_error(match e {
      io.Error(error) => "council: {error.unquoted()}"
      Mistake(mistake) => "council: {file.text()}:{mistake.line}: {mistake.message}"
    })

    return none
  }
}

fn print(lines: [Text]) {
  for line in lines { Console.print(line) }
}

fn tally(file: cli.File) -> u8 {
  vote = read_vote(file) else return 1
  print(explain.tally_report(vote, schulze.tally(vote)))
  0
}

fn main() -> u8 {
  command = cli.read<Command>("council") catch e { return cli.report(e) }
  match command {
    :tally(file) => tally(file)
  }
}

// The `holdout` command. This is the only module that reads or prints.
import cli
import io
import ./generator
import ./messages { AttemptNumber }
import ./narration
import ./report
import ./scripts { Line }
import ./simulation

const exit_unfinished: u8 = 1
const exit_bad_script: u8 = 2
const exit_lost_output: u8 = 3

// Simulates commits across a jeweler's systems, one of which cannot prepare.
type Command =
  | run(script: cli.File?, RunOptions)  // play a script, and print each job's outcome
  | generate(GenerateOptions)           // print a random script

data RunOptions {
  trace: Bool,               // print every message and crash first
  seed: Int = 1,             // chooses the faults that noise causes
  attempts: AttemptNumber?,  // give each job up to this many attempts, and say why any aborted
}

data GenerateOptions {
  jobs: Size = 20,  // how many jobs the script has
  seed: Int = 1,    // chooses the script
}

Command is cli.Cli

fn read_script(file: cli.File?) -> List<Line> {
  // Nothing is left out between reading the bytes and returning their lines.
  claim before scripts.parse(source) { io.Reader.read_all returned source }
  claim if succeeds { scripts.parse returned result }

  bytes = io.reader_or_stdin(file?.path()).read_all()
  scripts.parse(bytes)
}

fn run(file: cli.File?, options: RunOptions) -> u8 {
  // The exit code is 0 exactly when the script was played and left every job settled.
  claim if succeeds {
    (result == 0) == any simulation.run(_, _, _, _) returned played { report.is_settled(played) }
  }

  // A script that can be read is played, whole and once.
  claim after read_script(_) returned lines { simulation.run(script: lines) called }
  claim simulation.run.calls.size <= 1
  claim before simulation.run(script: played) { read_script(_) returned played }
  claim before simulation.run(max_attempts: limit) { limit == (options.attempts else 1) }

  script = read_script(file) catch failure {
    return match failure {
      io.Error(reason) => io.report(exit_bad_script, "holdout: {reason}")
      scripts.Mistake(mistake) =>
        io.report(exit_bad_script, "holdout: line {mistake.line_number}: {mistake.problem.message}")
    }
  }

  max_attempts = options.attempts else 1
  ending = simulation.run(script, options.seed, (at, observation) => {
    if options.trace { Console.print(narration.line(at, observation)) }
  }, max_attempts)

  if options.trace { Console.print("") }
  shows_attempts = options.attempts is not none
  io.with_stdout(print => print(report.outcomes(ending, shows_attempts)))
  if report.is_settled(ending) { 0 } else { exit_unfinished }
}

fn generate(options: GenerateOptions) -> u8 {
  io.with_stdout(print => print(scripts.format(generator.generate(options.seed, options.jobs))))
  0
}

fn perform(command: Command) -> u8 {
  match command {
    :run(file, options) => run(file, options)
    :generate(options) => generate(options)
  }
}

fn main() -> u8 {
  command = cli.read<Command>("holdout") catch e { return cli.report(e) }
  perform(command) catch e { io.report(exit_lost_output, "holdout: {e}") }
}

// pirwa [SCRIPT]
import cli
import io
import system
import ./engine { Engine }
import ./script
import ./turn { Turn }

// Runs a script of editors' requests against a dictionary.
data Options {
  script: cli.File?,  // read from standard input if there's none
}

Options is cli.Cli { script as "SCRIPT" }

table Outcome | exit_code: u8 {
  done        | 0
  refused     | 1
  bad_script  | 2
  output_lost | 3
}

data Stopped { outcome: Outcome, message: Text }

fn run(options: Options) -> Outcome {
  var input = io.reader_or_stdin(options.script?.path()) catch e { fail bad_script("{e}") }
  var state = Engine.new(), outcome = Outcome.done, line_number = 0
  loop {
    line = (input.read_line() catch e { fail bad_script("{e}") }) else return outcome
    line_number += 1
    parsed = script.parse(line) catch e { fail bad_script("line {line_number}: {e.message}") }
    command = parsed else continue

    var played = Turn.new()
    played.run(edit state, command)
    if played.has_refusal { outcome = :refused }
    io.write_stdout(played.output) catch e {
      fail Stopped { outcome: :output_lost, message: "replies were lost: {e}" }
    }
  }
}

fn bad_script(message: Str) -> Stopped { Stopped { outcome: :bad_script, message } }

fn main() -> u8 {
  options = cli.read<Options>("pirwa") catch e { return cli.report(e) }
  outcome = run(options) catch stopped {
    return io.report(stopped.outcome.exit_code, "pirwa: {system.unquoted_line(stopped.message)}")
  }

  outcome.exit_code
}

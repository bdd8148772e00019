// The command line. The other modules do the work.
import cli
import io
import system
import ./marking
import ./report
import ./tires
import ./wheels

// Decodes tire and wheel markings. Put quotes around a marking that has a space in it.
type Command =
  | decode(markings: Markings)  // print the nominal dimensions of each tire or wheel

type Markings = List<Text> where it.size > 0

Command is cli.Cli

fn decode(markings: [Text]) -> Text {
  markings
    .map(text => {
      describe(text) catch problem { fail Refusal { subject: text, problem } }
    })
    .join("\n")
}

fn describe(text: Str) -> Text {
  report.tire(tires.parse(text)) catch :not_a_tire {
    report.wheel(wheels.parse(text)) catch :not_a_wheel { fail marking.Problem.unrecognized }
  }
}

data Refusal { subject: Text, problem: marking.Problem }

fn main() -> u8 {
  command = cli.read<Command>("stance") catch e { return cli.report(e) }
  output = match command {
    :decode(markings) => decode(markings) catch e {
      return report_error(2, "\"{e.subject}\": {e.problem.message}")
    }
  }

  io.write_stdout(output) catch e { return report_error(3, "the output is incomplete: {e}") }
  0
}

// Prints the message on standard error, with any control characters escaped, and returns the code.
fn report_error(exit_code: u8, message: Str) -> u8 {
  io.report(exit_code, "stance: {system.unquoted_line(message)}")
}

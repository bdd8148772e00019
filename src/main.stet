// The command line. The other modules do the work.
import cli
import io
import system
import ./marking
import ./ratings { Tables }
import ./refusal { Refusal }
import ./report
import ./studio
import ./tires
import ./wheels

// Decodes tire and wheel markings. Put quotes around a marking that has a space in it.
type Command =
  | decode(markings: Markings, Decode)  // print the nominal dimensions of each tire or wheel

type Markings = List<Text> where it.size > 0

data Decode {
  studio: cli.File?,  // the studio's folder, to look up what the ratings mean
}

Command is cli.Cli
Decode is cli.Cli { studio as "--studio DIR" }

fn decode(markings: [Text], options: Decode) -> Text {
  tables = options.studio.map(folder => studio.read_tables(folder.path()))
  markings
    .map(text => {
      describe(text, tables) catch problem { fail Refusal("\"{text}\"", problem.message) }
    })
    .join("\n")
}

fn describe(text: Str, tables: Tables?) -> Text {
  report.tire(tires.parse(text), tables) catch :not_a_tire {
    report.wheel(wheels.parse(text)) catch :not_a_wheel { fail marking.Problem.unrecognized }
  }
}

fn run(command: Command) -> Text {
  match command {
    :decode(markings, options) => decode(markings, options)
  }
}

fn main() -> u8 {
  command = cli.read<Command>("stance") catch e { return cli.report(e) }
  output = run(command) catch e { return report_error(2, e.message) }
  io.write_stdout(output) catch e { return report_error(3, "the output is incomplete: {e}") }
  0
}

// Prints the message on standard error, with any control characters escaped, and returns the code.
fn report_error(exit_code: u8, message: Str) -> u8 {
  io.report(exit_code, "stance: {system.unquoted_line(message)}")
}

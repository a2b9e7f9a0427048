// The command that drives the library. This is the only module that reads or writes anything.
import cli
import io
import system
import ./group { Group }

// Checks a JSON file that describes a group of fire brigades.
data Options { file: cli.FileOrDash }

Options is cli.Cli { file as "FILE" }

fn report_error(exit_code: u8, message: Str) -> u8 {
  io.report(exit_code, "tankers: {system.unquoted_line(message)}")
}

fn main() -> u8 {
  options = cli.read<Options>("tankers") catch e { return cli.report(e) }
  source = io.reader_or_stdin(options.file.path()).read_all() catch e {
    return report_error(2, "{e}")
  }

  group = Group.from_json(source) catch e { return report_error(1, "{e}") }
  group.validate() catch e { return report_error(1, "{e}") }
  0
}

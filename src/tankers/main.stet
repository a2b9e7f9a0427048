// The command that drives the library. This is the only module that reads or writes anything.
import cli
import io
import json
import system
import tankers { Amount, Group }

// Drafts loans of a group's tankers and crews, while keeping its own towns covered.
data Options {
  file: cli.FileOrDash,  // the group and its requests, as JSON, or - for standard input
  as_json: Bool,  // print the draft as JSON
  effort: Amount = tankers.default_effort,  // let each search try N dead ends
}

Options is cli.Cli { file as "FILE", as_json as "--json" }

fn report_error(exit_code: u8, message: Str) -> u8 {
  io.report(exit_code, "tankers: {system.unquoted_line(message)}")
}

fn main() -> u8 {
  options = cli.read<Options>("tankers") catch e { return cli.report(e) }
  source = io.reader_or_stdin(options.file.path()).read_all() catch e {
    return report_error(2, "{e}")
  }

  group = Group.from_json(source) catch e { return report_error(1, "{e}") }
  draft = tankers.plan(group, options.effort) catch e { return report_error(1, "{e}") }
  output = if options.as_json {
    json.pretty(json.encode(draft)) + "\n"
  } else {
    tankers.report(draft)
  }

  io.with_stdout(add => add(output)) catch e {
    return report_error(3, "the output is incomplete: {e}")
  }

  0
}

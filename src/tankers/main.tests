// These tests run the real main on a simulated machine.
import tankers { Draft }
import server/scenarios { CommandResult, run_command }

const example: Str = embed "../../examples/weekend.json"
const example_report: Str = embed "../../examples/weekend.txt"

fn with_tool(scene: fn()) {
  scenarios.run(main, autostart: false, files: [("in", example)], scene)
}

test "the example is read from a file or from standard input" with scenarios {
  with_tool(() => {
    expect run_command("in") == CommandResult { stdout: example_report }
    expect run_command("- --effort 100", input: example) == CommandResult { stdout: example_report }
  })
}

test "--json prints the library's draft" with scenarios {
  with_tool(() => {
    expect json.decode<Draft>(run_command("in --json").stdout)
      == tankers.plan(Group.from_json(example))
  })
}

test "a mistake in the input exits with 1, and says where it is" with scenarios {
  (good, bad, message) = each(
    (`"crew": 4`, `"crew": 1`, `"vehicles[2].crew": must be at least 2, for a leader and a driver`),
    (`"Ben"`, `"ava"`, `the volunteer "ava" is listed twice`),
    (`"rules":`, `"rules"`, `must be JSON, but has a syntax error at line 2, column 11`),
  )
  with_tool(() => {
    expect run_command("-", input: example.replace(good, bad))
      == CommandResult { exit_code: 1, stderr: "tankers: {message}\n" }
  })
}

test "a file that can't be read exits with 2" with scenarios {
  with_tool(() => {
    expect run_command("x")
      == CommandResult { exit_code: 2, stderr: "tankers: \"x\": no such file or folder\n" }
  })
}

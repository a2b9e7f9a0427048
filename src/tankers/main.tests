// These tests run the real main on a simulated machine.
import tankers { Draft }
import server/scenarios { CommandResult, run_command }

const example: Str = embed "../../examples/weekend.json"
const example_report: Str = embed "../../examples/weekend.txt"

fn with_tool(scene: fn()) {
  scenarios.run(main, autostart: false, files: [("in", example)], scene)
}

test "the example is read from a file or from standard input" with scenarios {
  with_tool(() => {
    expect run_command("in") == CommandResult { stdout: example_report }
    expect run_command("- --effort 100", input: example) == CommandResult { stdout: example_report }
  })
}

test "--json prints the library's draft" with scenarios {
  with_tool(() => {
    expect json.decode<Draft>(run_command("in --json").stdout)
      == tankers.plan(Group.from_json(example))
  })
}

test "a mistake in the input exits with 1, and says where it is" with scenarios {
  (good, bad, message) = each(
    (`"crew": 4`, `"crew": 1`, `"vehicles[2].crew": must be at least 2, for a leader and a driver`),
    (`"Ben"`, `"ava"`, `the volunteer "ava" is listed twice`),
    (`"rules":`, `"rules"`, `must be JSON, but has a syntax error at line 2, column 11`),
  )
  with_tool(() => {
    expect run_command("-", input: example.replace(good, bad))
      == CommandResult { exit_code: 1, stderr: "tankers: {message}\n" }
  })
}

// One vehicle, and two volunteers who could each lead or drive it.
fn crew_of_two(first: Str, second: Str) -> Text {
  rest = `"station": "Ash", "rest_hours": 12, "skills": ["leader", "driver"]`
  """
    \{"rules": \{"min_rest_hours": 10, "max_move_minutes": 30, "max_muster_minutes": 0},
     "stations": [\{"name": "Ash"}],
     "towns": [\{"name": "Ash", "vehicles": 1, "within_minutes": 15, "minutes_from": \{"Ash": 5}}],
     "vehicles": [\{"name": "Light", "station": "Ash", "crew": 2}],
     "volunteers": [\{"name": "{first}", {rest}}, \{"name": "{second}", {rest}}],
     "requests": []}
    """
}

test "a name that's typed again on a phone is one volunteer, listed twice" with scenarios {
  (first, second) = each(("Pat O'Brien", "Pat O\u{2019}Brien"), ("Jo Lee-Ng", "Jo Lee\u{2013}Ng"))
  with_tool(() => {
    stderr = "tankers: the volunteer \"{second}\" is listed twice\n"
    expect run_command("-", input: crew_of_two(first, second))
      == CommandResult { exit_code: 1, stderr }
  })
}

test "without its apostrophe it's another volunteer, and both print as written" with scenarios {
  with_tool(() => {
    result = run_command("-", input: crew_of_two("Pat O\u{2019}Brien", "Pat OBrien"))
    expect result.exit_code == 0
    expect result.stdout.contains("crew: Pat O\u{2019}Brien (leader), Pat OBrien (driver)\n")
  })
}

test "a file that can't be read exits with 2" with scenarios {
  with_tool(() => {
    expect run_command("x")
      == CommandResult { exit_code: 2, stderr: "tankers: \"x\": no such file or folder\n" }
  })
}

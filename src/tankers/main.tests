// These tests run the real main on a simulated machine.
import tankers { Draft }
import server/scenarios { CommandResult, run_command }

const example: Str = embed "../../examples/weekend.json"
const example_report: Str = embed "../../examples/weekend.txt"

fn with_tool(scene: fn()) {
  scenarios.run(main, autostart: false, files: [("in", example)], scene)
}

test "the example is read from a file or from standard input" with scenarios {
  with_tool(() => {
    expect run_command("in") == CommandResult { stdout: example_report }
    expect run_command("- --effort 100", input: example) == CommandResult { stdout: example_report }
  })
}

test "--json prints the library's draft" with scenarios {
  with_tool(() => {
    expect json.decode<Draft>(run_command("in --json").stdout)
      == tankers.plan(Group.from_json(example))
  })
}

test "--json says of every vehicle in the example that it doesn't lack a driver" with scenarios {
  with_tool(() => {
    expect run_command("in --json").stdout.count(`"lacks_own_driver": false`) == 5
  })
}

test "a mistake in the input exits with 1, and says where it is" with scenarios {
  (good, bad, message) = each(
    (`"crew": 4`, `"crew": 1`, `"vehicles[2].crew": must be at least 2, for a leader and a driver`),
    (`"Ben"`, `"ava"`, `the volunteer "ava" is listed twice`),
    (`"rules":`, `"rules"`, `must be JSON, but has a syntax error at line 2, column 11`),
  )
  with_tool(() => {
    expect run_command("-", input: example.replace(good, bad))
      == CommandResult { exit_code: 1, stderr: "tankers: {message}\n" }
  })
}

const tanker = `{"name": "tanker", "vehicles": 1, "within_minutes": 15, "kinds": ["tanker"]}`

// Ash has a tanker and a light unit, and needs the tanker. North asks for one vehicle.
fn last_tanker() -> Text {
  people = List.filled_by(5, at => {
    skill = if at < 2 { "leader" } else { "driver" }
    """
      \{"name": "P{at}", "station": "Ash", "rest_hours": 12, "skills": ["{skill}"]}
      """
  })

  """
    \{"rules": \{"min_rest_hours": 10, "max_move_minutes": 30, "max_muster_minutes": 0},
     "stations": [\{"name": "Ash"}],
     "towns": [\{"name": "Ash", "vehicles": 1, "within_minutes": 15, "minutes_from": \{"Ash": 5},
                "also_needs": [{tanker}]}],
     "vehicles": [\{"name": "Tanker", "station": "Ash", "crew": 3},
                  \{"name": "Light", "station": "Ash", "crew": 2, "kind": "light"}],
     "volunteers": [{people.join(", ")}],
     "requests": [\{"name": "North", "rank": 1, "vehicles": 1}]}
    """
}

fn with_town(name: Str, needs: Str) -> Text {
  town = """
    \{"name": "{name}", "vehicles": 1, "within_minutes": 15, "minutes_from": \{},
     "also_needs": [{needs}]}
    """
  last_tanker().replace(`"towns": [`, `"towns": [` + town + ", ")
}

fn with_need(start: Str) -> Text {
  last_tanker().replace(`"name": "tanker", "vehicles": 1`, start)
}

test "a mistake in a further need exits with 1" with scenarios {
  twins = tanker + ", " + tanker.replace(`"name": "tanker"`, `"name": "Tanker"`)
  (input, message) = each(
    (last_tanker().replace(tanker, twins), `the need "Ash (Tanker)" is listed twice`),
    (with_town("Ash (tanker)", ""), `the need "Ash (tanker)" is listed twice`),
    (last_tanker().replace(`["tanker"]`, `["Tanker"]`), `"tanker" is also spelled "Tanker"`),
    (last_tanker().replace(`"kinds"`, `"kind"`), "kind isn't allowed here"),
    (with_need(`"name": " ", "vehicles": 1`), "towns[0].also_needs[0].name"),
    (with_need(`"name": "tanker", "vehicles": -1`), "towns[0].also_needs[0].vehicles"),
  )
  with_tool(() => {
    result = run_command("-", input: input)
    expect result.exit_code == 1 and result.stdout == "" and result.stderr.contains(message)
  })
}

test "two towns may each need a tanker, and a need may be for no vehicles" with scenarios {
  (input, headline) = each(
    (last_tanker(), "0 of 1 request met, 0 moves, 0 towns short of cover"),
    (with_town("Birch", tanker), "0 of 1 request met, 0 moves, 1 town short of cover"),
    (with_need(`"name": "tanker", "vehicles": 0`), "1 of 1 request met, 0 moves, 0 towns short"),
  )
  with_tool(() => {
    result = run_command("-", input: input)
    expect result.exit_code == 0 and result.stdout.contains(headline)
  })
}

// One vehicle, and two volunteers who could each lead or drive it.
fn crew_of_two(first: Str, second: Str) -> Text {
  rest = `"station": "Ash", "rest_hours": 12, "skills": ["leader", "driver"]`
  """
    \{"rules": \{"min_rest_hours": 10, "max_move_minutes": 30, "max_muster_minutes": 0},
     "stations": [\{"name": "Ash"}],
     "towns": [\{"name": "Ash", "vehicles": 1, "within_minutes": 15, "minutes_from": \{"Ash": 5}}],
     "vehicles": [\{"name": "Light", "station": "Ash", "crew": 2}],
     "volunteers": [\{"name": "{first}", {rest}}, \{"name": "{second}", {rest}}],
     "requests": []}
    """
}

test "a name that's typed again on a phone is one volunteer, listed twice" with scenarios {
  (first, second) = each(("Pat O'Brien", "Pat O\u{2019}Brien"), ("Jo Lee-Ng", "Jo Lee\u{2013}Ng"))
  with_tool(() => {
    stderr = "tankers: the volunteer \"{second}\" is listed twice\n"
    expect run_command("-", input: crew_of_two(first, second))
      == CommandResult { exit_code: 1, stderr }
  })
}

test "without its apostrophe it's another volunteer, and both print as written" with scenarios {
  with_tool(() => {
    result = run_command("-", input: crew_of_two("Pat O\u{2019}Brien", "Pat OBrien"))
    expect result.exit_code == 0
    expect result.stdout.contains("crew: Pat O\u{2019}Brien (leader), Pat OBrien (driver)\n")
  })
}

// Ash has two vehicles and two crews, and North asks for one of this kind, which is Ash 2's.
fn two_crews(
  first: Str = "Ann",
  second: Str = "Cy",
  kind: Str = "tanker",
  needs: Str = "",
) -> Text {
  rest = `"station": "Ash", "rest_hours": 12`
  """
    \{"rules": \{"min_rest_hours": 10, "max_move_minutes": 30, "max_muster_minutes": 20},
     "stations": [\{"name": "Ash"}],
     "towns": [\{"name": "Ash", "vehicles": 1, "within_minutes": 15, "minutes_from": \{"Ash": 5},
                "also_needs": [{needs}]}],
     "vehicles": [\{"name": "Ash 1", "station": "Ash", "crew": 2},
                  \{"name": "Ash 2", "station": "Ash", "crew": 2, "kind": "{kind}"}],
     "volunteers": [\{"name": "{first}", {rest}, "skills": ["leader"]},
                    \{"name": "{second}", {rest}, "skills": ["leader"]},
                    \{"name": "Bob", {rest}, "skills": ["driver"]},
                    \{"name": "Di", {rest}, "skills": ["driver"]}],
     "requests": [\{"name": "North", "rank": 1, "vehicles": 1, "drivers": 1, "kinds": ["{kind}"]}]}
    """
}

fn need_for(name: Str, kinds: Str, vehicles: Int = 1) -> Text {
  """
    \{"name": "{name}", "vehicles": {vehicles}, "within_minutes": 15, "kinds": [{kinds}]}
    """
}

fn expect_refusal(input: Str, message: Str) {
  with_tool(() => {
    expect run_command("-", input: input)
      == CommandResult { exit_code: 1, stderr: "tankers: {message}\n" }
  })
}

test "a missing space doesn't give one person two seats" with scenarios {
  (first, second) = each(
    ("J. Smith", "J.Smith"),
    ("Pat McKay", "Pat Mc Kay"),
    ("Jo Lee-Ng", "Jo Lee - Ng"),
    ("Ann Lee", "AnnLee"),
  )
  expect_refusal(two_crews(first, second), "the volunteer \"{second}\" is listed twice")
}

test "nor does it make a second kind" with scenarios {
  input = two_crews(kind: "Cat 1", needs: need_for("heavy", `"Cat1"`))
  expect_refusal(input, `"Cat 1" is also spelled "Cat1"`)
}

test "a Turkish name and its capitals don't get a seat each" with scenarios {
  (first, second) = each(("Yılmaz", "YILMAZ"), ("Aylin", "AYLİN"), ("Yılmaz", "Yilmaz"))
  expect_refusal(two_crews(first, second), "the volunteer \"{second}\" is listed twice")
}

test "a full stop or another accent makes two people, who print as written" with scenarios {
  (first, second) = each(("J. Smith", "J Smith"), ("René", "Rene"), ("Işık", "Isık"))
  with_tool(() => {
    result = run_command("-", input: two_crews(first, second))
    expect result.exit_code == 0
    expect [first, second].all(name => result.stdout.contains("crew: {name} (leader)"))
  })
}

test "a misspelled kind is accepted, with a warning" with scenarios {
  misspelled = two_crews(kind: "pumper", needs: need_for("pumper", `"pumpers"`))
  with_tool(() => {
    result = run_command("-", input: misspelled)
    expect result.exit_code == 0
    expect result.stdout.lines()[..4] == [
      "DRAFT DEPLOYMENT, for the group officer's approval",
      "1 of 1 request met, 0 moves, 1 town short of cover",
      `WARNING: no vehicle is of kind "pumpers", named by: Ash (pumper)`,
      "",
    ]
    expect unknown_kinds_in(misspelled) == ["[]", `["pumpers"]`]

    corrected = run_command("-", input: misspelled.replace("pumpers", "pumper")).stdout
    expect not corrected.contains("WARNING")
    expect corrected.contains("North\n    would leave short of cover: Ash (pumper)\n")
  })
}

// Each row's `unknown_kinds`, as --json prints it but with no spaces.
fn unknown_kinds_in(input: Str) -> List<Text> {
  printed = run_command("- --json", input: input).stdout.words().list().join("")
  printed.split_text(`"unknown_kinds":`).list()[1..].map(rest => "{rest.cut(']').0}]")
}

test "each unknown kind of a need has one warning, and a request's has none" with scenarios {
  heavy = need_for("heavy", `"rescue", "tanker", "bulk", "rescue"`)
  water = need_for("water", `"bulk"`, vehicles: 0)
  input = two_crews(needs: "{heavy}, {water}").replace(`["tanker"]`, `["boat"]`)
  with_tool(() => {
    expect run_command("-", input: input).stdout.lines()[1..5] == [
      "0 of 1 request met, 0 moves, 0 towns short of cover",
      `WARNING: no vehicle is of kind "rescue", named by: Ash (heavy)`,
      `WARNING: no vehicle is of kind "bulk", named by: Ash (heavy), Ash (water)`,
      "",
    ]
    expect unknown_kinds_in(input) == ["[]", `["rescue","bulk"]`, `["bulk"]`]
  })
}

test "a file that can't be read exits with 2" with scenarios {
  with_tool(() => {
    expect run_command("x")
      == CommandResult { exit_code: 2, stderr: "tankers: \"x\": no such file or folder\n" }
  })
}

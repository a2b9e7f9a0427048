// These tests run the real main on a simulated machine.
import tankers { Draft }
import server/scenarios { CommandResult, run_command }
import ./inputs { group_of, need, north, people, town, vehicle }

const example: Str = embed "../../examples/weekend.json"
const example_report: Str = embed "../../examples/weekend.txt"

fn with_tool(scene: fn()) {
  scenarios.run(main, autostart: false, files: [("in", example)], scene)
}

fn expect_refusal(input: Str, message: Str) {
  with_tool(() => {
    expect run_command("-", input: input)
      == CommandResult { exit_code: 1, stderr: "tankers: {message}\n" }
  })
}

// The report for an input that's accepted. Call it inside `with_tool`.
fn draft_for(input: Str) -> Text {
  result = run_command("-", input: input)
  expect result.exit_code == 0
  result.stdout
}

test "the example is read from a file or from standard input" with scenarios {
  with_tool(() => {
    expect run_command("in") == CommandResult { stdout: example_report }
    expect run_command("- --effort 100", input: example) == CommandResult { stdout: example_report }
  })
}

test "--json prints the library's draft" with scenarios {
  with_tool(() => {
    expect json.decode<Draft>(run_command("in --json").stdout)
      == tankers.plan(Group.from_json(example))
  })
}

test "--json says of every vehicle in the example that it doesn't lack a driver" with scenarios {
  with_tool(() => {
    expect run_command("in --json").stdout.count(`"lacks_own_driver": false`) == 5
  })
}

test "a mistake in the input exits with 1, and says where it is" with scenarios {
  (good, bad, message) = each(
    (`"crew": 4`, `"crew": 1`, `"vehicles[2].crew": must be at least 2, for a leader and a driver`),
    (`"Ben"`, `"ava"`, `the volunteer "ava" is listed twice`),
    (`"rules":`, `"rules"`, `must be JSON, but has a syntax error at line 2, column 11`),
  )
  expect_refusal(example.replace(good, bad), message)
}

const tanker: Text = need("tanker", `"tanker"`)

// Ash has a tanker and a light unit, and needs the tanker. North asks for one vehicle.
fn last_tanker(needs: Str = tanker, other_towns: List<Text> = []) -> Text {
  group_of(
    [vehicle("Tanker", crew: 3), vehicle("Light", more: `"kind": "light"`)],
    people(["Ann", "Bob"], `"leader"`) + people(["Cy", "Di", "Ed"], `"driver"`),
    other_towns + [town("Ash", needs)],
    north(),
  )
}

// The same, with a town that no station reaches.
fn with_town(name: Str, needs: Str) -> Text {
  last_tanker(other_towns: [town(name, needs, minutes_from: `{}`)])
}

test "a mistake in a further need exits with 1" with scenarios {
  twins = tanker + ", " + need("Tanker", `"tanker"`)
  (input, message) = each(
    (last_tanker(twins), `the need "Ash (Tanker)" is listed twice`),
    (with_town("Ash (tanker)", ""), `the need "Ash (tanker)" is listed twice`),
    (last_tanker(need("tanker", `"Tanker"`)), `"tanker" is also spelled "Tanker"`),
    (last_tanker(tanker.replace(`"kinds"`, `"kind"`)), "kind isn't allowed here"),
    (last_tanker(need(" ", `"tanker"`)), "towns[0].also_needs[0].name"),
    (last_tanker(need("tanker", `"tanker"`, vehicles: -1)), "towns[0].also_needs[0].vehicles"),
  )
  with_tool(() => {
    result = run_command("-", input: input)
    expect result.exit_code == 1 and result.stdout == "" and result.stderr.contains(message)
  })
}

test "two towns may each need a tanker, and a need may be for no vehicles" with scenarios {
  no_tanker = need("tanker", `"tanker"`, vehicles: 0)
  (input, headline) = each(
    (last_tanker(), "0 of 1 request met, 0 moves, 0 towns short of cover"),
    (with_town("Birch", tanker), "0 of 1 request met, 0 moves, 1 town short of cover"),
    (last_tanker(no_tanker), "1 of 1 request met, 0 moves, 0 towns short"),
  )
  with_tool(() => { expect draft_for(input).contains(headline) })
}

// One vehicle, and two volunteers who could each lead or drive it.
fn crew_of_two(first: Str, second: Str) -> Text {
  group_of([vehicle("Light")], people([first, second]), [town("Ash")])
}

test "a name that's typed again on a phone is one volunteer, listed twice" with scenarios {
  (first, second) = each(("Pat O'Brien", "Pat O\u{2019}Brien"), ("Jo Lee-Ng", "Jo Lee\u{2013}Ng"))
  expect_refusal(crew_of_two(first, second), "the volunteer \"{second}\" is listed twice")
}

test "a name without its apostrophe is another volunteer, and both print as written"
    with scenarios {
  with_tool(() => {
    draft = draft_for(crew_of_two("Pat O\u{2019}Brien", "Pat OBrien"))
    expect draft.contains("crew: Pat O\u{2019}Brien (leader), Pat OBrien (driver)\n")
  })
}

// Ash has two vehicles and two crews, and North asks for one of this kind, which is Ash 2's.
fn two_crews(
  first: Str = "Ann",
  second: Str = "Cy",
  kind: Str = "tanker",
  needs: Str = "",
) -> Text {
  group_of(
    [vehicle("Ash 1"), vehicle("Ash 2", more: "\"kind\": \"{kind}\"")],
    people([first, second], `"leader"`) + people(["Bob", "Di"], `"driver"`),
    [town("Ash", needs)],
    north("\"drivers\": 1, \"kinds\": [\"{kind}\"]"),
  )
}

test "a missing space doesn't give one person two seats" with scenarios {
  (first, second) = each(
    ("J. Smith", "J.Smith"),
    ("Pat McKay", "Pat Mc Kay"),
    ("Jo Lee-Ng", "Jo Lee - Ng"),
    ("Ann Lee", "AnnLee"),
  )
  expect_refusal(two_crews(first, second), "the volunteer \"{second}\" is listed twice")
}

test "a missing space doesn't make a second kind of vehicle" with scenarios {
  input = two_crews(kind: "Cat 1", needs: need("heavy", `"Cat1"`))
  expect_refusal(input, `"Cat 1" is also spelled "Cat1"`)
}

test "a Turkish name and its capitals don't get a seat each" with scenarios {
  (first, second) = each(("Yılmaz", "YILMAZ"), ("Aylin", "AYLİN"), ("Yılmaz", "Yilmaz"))
  expect_refusal(two_crews(first, second), "the volunteer \"{second}\" is listed twice")
}

test "a full stop or another accent makes two people, who print as written" with scenarios {
  (first, second) = each(("J. Smith", "J Smith"), ("René", "Rene"), ("Işık", "Isık"))
  with_tool(() => {
    draft = draft_for(two_crews(first, second))
    expect [first, second].all(name => draft.contains("crew: {name} (leader)"))
  })
}

test "a misspelled kind is accepted, with a warning" with scenarios {
  misspelled = two_crews(kind: "pumper", needs: need("pumper", `"pumpers"`))
  with_tool(() => {
    expect draft_for(misspelled).lines()[..4] == [
      "DRAFT DEPLOYMENT, for the group officer's approval",
      "1 of 1 request met, 0 moves, 1 town short of cover",
      `WARNING: no vehicle is of kind "pumpers", named by: Ash (pumper)`,
      "",
    ]
    expect unknown_kinds_in(misspelled) == ["[]", `["pumpers"]`]

    corrected = draft_for(misspelled.replace("pumpers", "pumper"))
    expect not corrected.contains("WARNING")
    expect corrected.contains("North\n    would leave short of cover: Ash (pumper)\n")
  })
}

// Each row's `unknown_kinds`, as --json prints it but with no spaces.
fn unknown_kinds_in(input: Str) -> List<Text> {
  printed = run_command("- --json", input: input).stdout.words().list().join("")
  printed.split_text(`"unknown_kinds":`).list()[1..].map(rest => "{rest.cut(']').0}]")
}

test "each unknown kind of a need has one warning, and a request's has none" with scenarios {
  heavy = need("heavy", `"rescue", "tanker", "bulk", "rescue"`)
  water = need("water", `"bulk"`, vehicles: 0)
  input = two_crews(needs: "{heavy}, {water}").replace(`["tanker"]`, `["boat"]`)
  with_tool(() => {
    expect draft_for(input).lines()[1..5] == [
      "0 of 1 request met, 0 moves, 0 towns short of cover",
      `WARNING: no vehicle is of kind "rescue", named by: Ash (heavy)`,
      `WARNING: no vehicle is of kind "bulk", named by: Ash (heavy), Ash (water)`,
      "",
    ]
    expect unknown_kinds_in(input) == ["[]", `["rescue","bulk"]`, `["bulk"]`]
  })
}

test "a file that can't be read exits with 2" with scenarios {
  with_tool(() => {
    expect run_command("x")
      == CommandResult { exit_code: 2, stderr: "tankers: \"x\": no such file or folder\n" }
  })
}

test "a bad option exits with 2, and is named" with scenarios {
  option = each("--effort -1", "--effort lots", "--fast")
  with_tool(() => {
    result = run_command("in {option}")
    expect result.exit_code == 2 and result.stdout == ""
    expect result.stderr.contains(option.cut(' ').0)
  })
}

test "the command exits with 2 if it has no arguments" with scenarios {
  with_tool(() => { expect run_command("").exit_code == 2 })
}

// Ash is 10 minutes from Birch, which is 10 from Cove, where the only vehicle is.
fn by_way_of_birch(from_cove: Str) -> Text {
  stations = """
    \{"name": "Ash"},
    \{"name": "Birch", "minutes_to": \{"Ash": 10}},
    \{"name": "Cove", "minutes_to": {from_cove}}
    """
  crew = people(["Ann", "Bob"], station: "Cove")
  group_of([vehicle("Cove 1", "Cove")], crew, [town("Ash")], stations: stations)
}

test "two journeys aren't joined up to make a move" with scenarios {
  with_tool(() => {
    stays = draft_for(by_way_of_birch(`{"Birch": 10}`))
    expect stays.contains("At home\n  Cove 1\n")
    expect stays.ends_with("  Ash          1       0      0  EXISTING GAP\n")

    moves = draft_for(by_way_of_birch(`{"Birch": 10, "Ash": 20}`))
    expect moves.contains("\n  Cove 1 to Ash\n")
    expect moves.ends_with("  Ash          1       0      1  existing gap, now closed\n")
  })
}

test "what stays in the group may still move, and a station holds any number" with scenarios {
  names: [Str] = ["Birch 1", "Birch 2", "Birch 3"]
  stays = `"stays_in_group": true`
  input = group_of(
    names.map(name => vehicle(name, "Birch", more: stays)),
    people(["Ann", "Bob", "Cy", "Di", "Ed", "Flo"], station: "Birch", more: stays),
    [town("Ash", vehicles: 3)],
    stations: `{"name": "Ash"}, {"name": "Birch", "minutes_to": {"Ash": 10}}`,
  )
  with_tool(() => {
    draft = draft_for(input)
    expect draft.lines()[1] == "0 of 0 requests met, 3 moves, 0 towns short of cover"
    expect names.all(name => draft.contains("\n  {name} to Ash\n"))
    expect draft.count("    needed by: Ash\n") == 3
  })
}

// Ann is a leader, and the only one who can use the chainsaw that North asks for.
fn one_sawyer(skills_of_cy: Str) -> Text {
  group_of(
    [vehicle("Ash 1", crew: 3)],
    people(["Ann"], `"leader", "chainsaw"`)
      + people(["Bob"], `"driver"`)
      + people(["Cy"], skills_of_cy),
    towns: [],
    requests: north(`"drivers": 1, "specialists": ["chainsaw"]`),
  )
}

test "one person doesn't fill two roles" with scenarios {
  with_tool(() => {
    expect draft_for(one_sawyer(""))
      .contains("Unmet requests\n  North\n    missing skill: chainsaw\n\n")
    expect draft_for(one_sawyer(`"leader"`)).contains(
      "Loans\n  North\n    Ash 1\n      crew: Cy (leader), Bob (driver), Ann (chainsaw)\n"
    )
  })
}

test "two uncrewed vehicles may count on one volunteer" with scenarios {
  input = group_of([vehicle("Ash 1"), vehicle("Ash 2")], people(["Ann"], `"leader"`), [town("Ash")])
  lacks = "    missing skill: driver\n"
  with_tool(() => {
    expect draft_for(input).contains("Without a crew\n  Ash 1\n{lacks}  Ash 2\n{lacks}\n")
  })
}

// Ash needs a tanker and a pumper, and has one crew for the two. Cove's pumper is near enough to
// count, and Birch's tanker is near enough to move in. North asks for a pumper.
fn one_crew_for_two_needs() -> Text {
  pumper = `"kind": "pumper"`
  needs = need("tanker", `"tanker"`) + ", " + need("pumper", `"pumper"`, within: 25)
  group_of(
    [
      vehicle("Ash Tanker"),
      vehicle("Ash Pumper", more: pumper + `, "stays_in_group": true`),
      vehicle("Birch Tanker", "Birch"),
      vehicle("Cove Pumper", "Cove", more: pumper),
    ],
    people(["Ann", "Bob"])
      + people(["Cy", "Di"], station: "Birch")
      + people(["Ed", "Flo"], station: "Cove"),
    [town("Ash", needs, minutes_from: `{"Ash": 5, "Cove": 20}`)],
    north(`"drivers": 1, "kinds": ["pumper"]`),
    stations: `{"name": "Ash"}, {"name": "Birch", "minutes_to": {"Ash": 25}}, {"name": "Cove"}`,
  )
}

test "a need that's judged alone may depend on a move, though no team lists it" with scenarios {
  with_tool(() => {
    draft = json.decode<Draft>(run_command("- --json", input: one_crew_for_two_needs()).stdout)
    expect draft.assignments.map(each => each.duty)
      == [:uncrewed, :home, :moved("Ash"), :lent("North")]
    expect draft.assignments[2].needed_by == ["Ash (tanker)"]
    expect not draft_for(one_crew_for_two_needs()).contains("leaves exposed")
  })
}

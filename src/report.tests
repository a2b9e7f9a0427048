// main.tests compares a whole report. These cover what its example doesn't have.
import ./drawn_groups { assorted_groups, demanding_groups }
import ./model
import ./planner { plan }

expect obstacle_lines(:too_few_vehicles(VehicleShortage { wanted: 2, suitable: 1 }))
  == ["  missing vehicles: it asks for 2, and the group has 1 suitable"]

expect obstacle_lines(:too_few_vehicles(VehicleShortage { wanted: 2, suitable: 2 }))[0]
  .ends_with("has 2 suitable, but earlier requests leave too few of them")

expect cover_lines([Cover("Ash", 1, 0, 1)])[1].ends_with("1  existing gap, now closed")

test "a refusal that isn't certain says so" {
  obstacle = Obstacle.blocked(Blockers { skills: ["leader", "firefighter"], towns: [] })
  unmet = Unmet { request: "North", obstacle, is_certain: false, is_obstacle_certain: false }
  expect unmet_lines(unmet) == [
    "North",
    "  missing skill: leader, firefighter",
    "  not certain: a search with more effort might find a way",
  ]
}

// The lines that are indented under a heading, less that indent.
fn under(lines: [Text], heading: Str) -> List<Text> {
  expect lines.count(line => line == heading) == 1
  start = lines.find_where(line => line == heading) else panic("it's there once")
  var found = List<Text>()
  for line in lines[start + 1..] { found.push(line.strip_prefix("  ") else break) }
  found
}

fn items(lines: [Text], label: Str) -> Text {
  lines.filter(line => line.starts_with("{label}: ")).join("").trim_prefix("{label}: ")
}

test "each town and skill is printed under the vehicle or the request that it belongs to" {
  for group in assorted_groups() + demanding_groups() {
    draft = plan(group, effort: 0)
    lines = text(draft).lines().map(line => copy line)
    for assignment in draft.assignments {
      vehicle = assignment.vehicle
      shown = match assignment.duty {
        :lent(request) => under(under(under(lines, "Loans"), request), vehicle)
        :moved(station) =>
          under(under(lines, "Moves, to make before the teams leave"), "{vehicle} to {station}")
        :home => under(under(lines, "At home"), vehicle)
        :uncrewed => under(under(lines, "Without a crew"), vehicle)
      }

      expect items(shown, "without the moves, leaves exposed") == assignment.exposes.join(", ")
      expect items(shown, "needed by") == assignment.needed_by.join(", ")
      expect items(shown, "missing skill") == assignment.missing_skills.join(", ")
      expect shown.find_where(line => line == "no driver from its own brigade")
        == (if assignment.lacks_own_driver { 1 } else { none })
    }

    for unmet in draft.unmet {
      shown = under(under(lines, "Unmet requests"), unmet.request)
      expect items(shown, "not certain").is_empty() == unmet.is_certain
      is_warned = unmet.is_certain and not unmet.is_obstacle_certain
      expect items(shown, "may be overstated").is_empty() != is_warned
      :blocked(Blockers { skills, towns }) = unmet.obstacle else continue
      expect items(shown, "missing skill") == skills.join(", ")
      expect items(shown, "would leave short of cover") == towns.join(", ")
    }

    short = group.towns.count(
      town => draft.cover.any(cover => cover.town == town.name and cover.after < cover.required)
    )
    expect lines[1].contains(", {short} town")

    rows = under(lines, "Cover, in crewed vehicles within reach")
    expect rows.size == 1 + draft.cover.size
    for at, need in model.needs_in(group) {
      cover = draft.cover[at]
      row = rows[1 + at].words().list().join(" ")
      expect row.starts_with("{need.label} {cover.required} {cover.before} {cover.after}")
      expect row.ends_with("EXISTING GAP")
        == (cover.after < cover.required and cover.is_gap_certain)
      expect row.ends_with("EXISTING GAP, more effort might narrow it") != cover.is_gap_certain
    }
  }
}

test "the warnings are for just the kinds that a need names and no vehicle has, in order" {
  var warned = 0
  for group in demanding_groups() {
    needs = model.needs_in(group)
    var expected = List<Text>()
    for kind in needs.flat_map(need => need.wants.kinds) {
      if group.vehicles.any(vehicle => vehicle.kind == kind) { continue }
      labels = needs.filter(need => need.wants.kinds.has(kind)).map(need => need.label).join(", ")
      expected.push_unique("WARNING: no vehicle is of kind \"{kind}\", named by: {labels}")
    }

    printed = text(plan(group, effort: 0))
    expect printed.cut_text("\n\n").0.lines()[2..].join("\n") == expected.join("\n")
    warned += expected.size
  }

  expect warned > 300
}

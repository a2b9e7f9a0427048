// A draft as plain text, for the group officer to read and approve.
import unicode
import ./draft { Assignment, Blockers, Cover, Draft, Member, Obstacle, Unmet, VehicleShortage }

pub fn text(draft: Draft) -> Text {
  moved = draft.assignments.filter(each => each.duty is :moved(_))
  at_home = draft.assignments.filter(each => each.duty is :home)
  uncrewed = draft.assignments.filter(each => each.duty is :uncrewed)
  requests = (draft.met.size + draft.unmet.size).with_noun("request", "requests")
  moves = moved.size.with_noun("move", "moves")
  short = draft.cover.filter(cover => cover.status is :gap)
  gaps = Set.of(short.map(cover => cover.town)).size.with_noun("town", "towns")

  var report = "DRAFT DEPLOYMENT, for the group officer's approval\n"
  report += "{draft.met.size} of {requests} met, {moves}, {gaps} short of cover\n"
  report += warnings(draft.cover)
  report += section("Loans", draft.met.flat_map(request => loan_lines(draft, request)))
  report += section("Unmet requests", draft.unmet.flat_map(unmet_lines))
  report += section("Moves, to make before the teams leave", moved.flat_map(vehicle_lines))
  report += section("At home", at_home.flat_map(vehicle_lines))
  report += section("Without a crew", uncrewed.flat_map(vehicle_lines))
  report + section("Cover, in crewed vehicles within reach", cover_lines(draft.cover))
}

// A line for each unknown kind, in the order that the needs first name them.
fn warnings(covers: [Cover]) -> Text {
  var lines = ""
  for kind in Set.of(covers.flat_map(cover => cover.unknown_kinds)) {
    labels = covers.filter(cover => cover.unknown_kinds.has(kind)).map(cover => cover.label())
    lines += "WARNING: no vehicle is of kind \"{kind}\", named by: {labels.join(", ")}\n"
  }

  lines
}

fn section(title: Str, lines: [Text]) -> Text {
  if lines.is_empty() { "" } else { "\n{title}\n{indented(lines).join("\n")}\n" }
}

fn indented(lines: [Text]) -> List<Text> { lines.map(line => "  {line}") }

fn loan_lines(draft: Draft, request: Str) -> List<Text> {
  teams = draft.assignments.filter(each => each.duty is :lent(name) and name == request)
  heading: List<Text> = [request]
  heading + indented(teams.flat_map(vehicle_lines))
}

fn vehicle_lines(assignment: Assignment) -> List<Text> {
  vehicle = assignment.vehicle
  heading: Text = if assignment.duty is :moved(station) {
    "{vehicle} to {station}"
  } else {
    vehicle
  }

  var lines: List<Text> = [heading]
  lines += listed("crew", assignment.crew.map(describe_member))
  if assignment.lacks_own_driver { lines.push("  no driver from its own brigade") }
  lines += listed("missing skill", assignment.missing_skills)
  lines += listed("without the moves, leaves exposed", assignment.exposes)
  lines + listed("needed by", assignment.needed_by)
}

// An indented line that lists the items, or no line if there are none.
fn listed(label: Str, items: [Text]) -> List<Text> {
  if items.is_empty() { [] } else { ["  {label}: {items.join(", ")}"] }
}

fn describe_member(member: Member) -> Text {
  match member.role {
    :leader => "{member.volunteer} (leader)"
    :driver => "{member.volunteer} (driver)"
    :specialist(skill) => "{member.volunteer} ({skill})"
    :firefighter => member.volunteer
  }
}

fn unmet_lines(unmet: Unmet) -> List<Text> {
  var lines: List<Text> = [unmet.request]
  lines += obstacle_lines(unmet.obstacle)
  if not unmet.is_certain {
    lines.push("  not certain: a search with more effort might find a way")
  } else if not unmet.is_obstacle_certain {
    lines.push("  may be overstated: a search with more effort might find less in the way")
  }

  lines
}

fn obstacle_lines(obstacle: Obstacle) -> List<Text> {
  match obstacle {
    :too_few_vehicles(VehicleShortage { wanted, suitable }) => {
      cause = if suitable < wanted { "" } else { ", but earlier requests leave too few of them" }
      ["  missing vehicles: it asks for {wanted}, and the group has {suitable} suitable{cause}"]
    }
    :blocked(Blockers { skills, towns }) =>
      listed("missing skill", skills) + listed("would leave short of cover", towns)
  }
}

fn cover_lines(covers: [Cover]) -> List<Text> {
  var rows: List<List<Text>> = [["Town", "Required", "Before", "After"]]
  for cover in covers {
    var row: List<Text> = [cover.label(), "{cover.required}", "{cover.before}", "{cover.after}"]
    match cover.status {
      :covered => {}
      :gap_closed => row.push("existing gap, now closed")
      :gap if cover.is_gap_certain => row.push("EXISTING GAP")
      :gap => row.push("EXISTING GAP, more effort might narrow it")
    }

    rows.push(row)
  }

  unicode.format_table(rows, [:left, :right, :right, :right]).lines().map(line => copy line)
}

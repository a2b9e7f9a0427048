// Whether a draft says which of its gaps a longer search might narrow.
import json
import ./draft { Cover, Draft }
import ./drawn_groups { contested_group, demanding_group, joined, tiny_group, valleys }
import ./group { Group, Station, Vehicle }
import ./model { Leeway }
import ./planner { default_effort, plan }
import ./report
import ./samples { add_town, add_volunteers, empty_group }

// The one vehicle can cover both towns, but only from Mid.
fn two_towns(minutes_to_mid: Int) -> Group {
  var group = empty_group()
  for name in ["Ash", "Mid", "Birch"] { group.stations.push(Station { name }) }
  group.stations[0].minutes_to["Mid"] = minutes_to_mid
  group.stations[0].minutes_to["Birch"] = 10
  add_town(edit group, "Ash", 1, ["Ash", "Mid"])
  add_town(edit group, "Birch", 1, ["Mid", "Birch"])
  group.vehicles.push(Vehicle { name: "Light", station: "Ash", crew: 2 })
  add_volunteers(edit group, "Ash", [("Ann", "leader"), ("Bob", "driver")])
  group
}

// The town's row in the report.
fn row(cover: Cover) -> Text {
  text = report.text(Draft { met: [], unmet: [], assignments: [], cover: [cover] })
  text.lines().last() else panic("the table of cover comes last")
}

test "a gap that one move would close has a warning, if the search gives up on it" {
  birch = plan(two_towns(20), effort: 0).cover[1]
  expect birch.after == 0 and not birch.is_gap_certain
  expect row(birch).ends_with("EXISTING GAP, more effort might narrow it")
}

test "a gap that one move would close is closed at the default effort" {
  draft = plan(two_towns(20))
  expect draft.assignments[0].duty == :moved("Mid") and draft.cover[1].status == :gap_closed
  expect draft.cover.all(cover => cover.is_gap_certain)
}

test "a gap that could only be closed by opening another has no warning" {
  draft = plan(two_towns(31))
  expect draft.assignments[0].duty == :home and row(draft.cover[1]).ends_with("EXISTING GAP")
  expect draft.cover.all(cover => cover.is_gap_certain)
}

test "JSON always has the mark, and a gap that was saved without one is in doubt" {
  draft = plan(two_towns(20), effort: 0)
  saved = json.encode(draft)
  expect saved.contains(`"is_gap_certain":true`) and saved.contains(`"is_gap_certain":false`)
  expect json.decode<Draft>(saved.replace(`,"is_gap_certain":false`, "")) == draft
}

fn has_warning(cover: Cover) -> Bool { row(cover).ends_with("more effort might narrow it") }

type Tally { narrowable: Int = 0, unwarned: Int = 0 }

// Compares each gap with the model, for a group whose parts can't reach each other.
fn Tally.check(edit self, parts: [Group], effort: Int) {
  draft = plan(joined(parts), effort)
  met = draft.met.map(name => "{name}")
  var least_cover = Map<Text, Int>()
  for at in model.rows_by_priority(joined(parts)) {
    cover = draft.cover[at]
    if cover.after < cover.required {
      least_cover[cover.label()] = cover.after + 1
      if model.could_meet_between(parts, met, Leeway {}, least_cover) {
        expect has_warning(cover)
        @narrowable += 1
      }

      if not has_warning(cover) { @unwarned += 1 }
    }

    // A later need may not gain at this one's cost.
    least_cover[cover.label()] = min(cover.after, cover.required)
  }
}

test "no deployment of a tiny group narrows a gap that has no warning" {
  var tally = Tally {}
  for seed in 0..3000 { tally.check([tiny_group(u64(seed))], 0) }
  expect tally.narrowable >= 1 and tally.unwarned >= 1000
}

test "no deployment of a tiny group with further needs narrows a gap that has no warning" {
  set_time_limit(120s)
  var tally = Tally {}
  for seed in 0..2000 { tally.check([demanding_group(u64(seed))], 0) }
  expect tally.narrowable >= 1 and tally.unwarned >= 1000
}

test "no deployment of some ten brigades narrows a gap that has no warning, at any effort" {
  set_time_limit(120s)
  var tally = Tally {}
  for seed in 0..300 {
    for effort in [0, 50, default_effort] { tally.check(valleys(u64(seed)), effort) }
  }

  expect tally.narrowable >= 10 and tally.unwarned >= 500
}

test "on ten connected brigades, more effort narrows a gap with no warning only at another's cost" {
  set_time_limit(480s)
  var narrowed = 0
  for seed in 0..600 {
    group = contested_group(u64(seed))
    (quick, slow) = (plan(group, effort: 0), plan(group, effort: 50))
    if quick.met != slow.met { continue }
    for at, cover in quick.cover {
      gain = min(slow.cover[at].after, cover.required) - min(cover.after, cover.required)
      if gain < 0 { break }
      if gain == 0 { continue }
      expect has_warning(cover)
      narrowed += 1
    }
  }

  expect narrowed >= 5
}

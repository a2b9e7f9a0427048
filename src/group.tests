import random
import ./samples { add_brigade, add_need, add_request, add_town, empty_group }

const source = """
  \{"rules": \{"min_rest_hours": 10, "max_move_minutes": 30, "max_muster_minutes": 15},
   "stations": [\{"name": "A"}],
   "towns": [\{"name": "Ash", "vehicles": 1, "within_minutes": 20, "minutes_from": \{"A": 20}}],
   "vehicles": [\{"name": "A 1", "station": "A", "crew": 2}],
   "volunteers": [\{"name": "a1", "station": "A", "rest_hours": 10, "skills": ["driver"]}],
   "requests": [\{"name": "North", "rank": 1, "vehicles": 1, "drivers": 1}]}
  """

fn sample() -> Group {
  var group = empty_group()
  add_brigade(edit group, "A", [2], ["driver"])
  add_town(edit group, "Ash", 1, ["A"])
  add_request(edit group, "North", 1)
  group
}

test "a group is read from JSON" {
  expect Group.from_json(source) == sample()
  sample().validate()
}

test "a bad number, a bad name and an unknown field are refused" {
  (good, bad) = each(
    (`"crew": 2`, `"crew": 1`),
    (`"A": 20`, `"A": -1`),
    (`"drivers": 1`, `"drivers": 0`),
    (`"a1"`, `" "`),
    (`"a1"`, `"a\nb"`),
    (`"skills"`, `"skils"`),
    (`"rest_hours": 10, `, ""),
  )
  expect Group.from_json(source.replace(good, bad)) fails json.Error { .. }
}

test "a volunteer can't be listed twice, however the name is typed" {
  var group = sample()
  group.volunteers.push(Volunteer { name: "A1 ", station: "A", rest_hours: 10 })
  expect group.validate() fails :listed_twice("volunteer", "A1 ")
}

test "a no-break space, as pasted from a spreadsheet, doesn't make a second volunteer" {
  var group = sample()
  group.volunteers[0].name = "Ann Lee"
  group.volunteers.push(Volunteer { name: "Ann\u{a0}Lee", station: "A", rest_hours: 10 })
  expect group.validate() fails :listed_twice("volunteer", _)
}

test "a station, a town, a vehicle or a request can't be listed twice" {
  var group = sample()
  what = each("station", "town", "vehicle", "request")
  match what {
    "station" => group.stations += sample().stations
    "town" => group.towns += sample().towns
    "vehicle" => group.vehicles += sample().vehicles
    else => group.requests += sample().requests
  }

  expect group.validate() fails :listed_twice(_, _)
}

// Each character that a name may hold, of those that have this Unicode property.
fn chars_that_are(property: Str) -> List<Char> {
  var chars = List<Char>()
  for range in (unicode.property_ranges(property) else panic("it's a property")).chunks(2) {
    for code in range[0]..=range[1] { chars.push(Char.of(u32(code)) else panic("it's valid")) }
  }

  chars.filter(char => not char.is_unsafe_to_print())
}

test "no space or invisible character makes a second name, a second skill or a name by itself" {
  var ways = List<(Text, Text)>()
  for char in chars_that_are("White_Space") { ways.push(("{char}", "Ann{char}Lee")) }
  for char in chars_that_are("Default_Ignorable_Code_Point") {
    ways.push(("{char}", "A{char}nn Lee"))
  }

  expect ways.size > 4000
  for (unseen, inside) in ways {
    expect not is_name("{unseen} {unseen}")
    for twin in [inside, "Ann {unseen} Lee", "{unseen} Ann Lee {unseen}"] {
      if twin == "Ann Lee" { continue }
      expect check_unique("volunteer", ["Ann Lee", twin]) fails :listed_twice(_, _)
      expect check_spelling(["Ann Lee", twin]) fails :two_spellings(_, _)
    }
  }
}

expect check_unique("volunteer", ["Ann Lee", "Ann-Lee", "Ann Lée", "Lee Ann"]) succeeds

// A group for each sort of name, which has these two as names of that sort.
fn groups_naming(first: Name, second: Name) -> List<Group> {
  List.filled_by(8, sort => {
    var group = sample()
    for name in [first, second] {
      match sort {
        0 => group.stations.push(Station { name })
        1 => add_town(edit group, name, 1, [])
        2 => add_need(edit group.towns[0], name)
        3 => group.vehicles.push(Vehicle { name, station: "A", crew: 2 })
        4 => group.volunteers.push(Volunteer { name, station: "A", rest_hours: 10 })
        5 => add_request(edit group, name, 1)
        6 => group.volunteers[0].skills.push(name)
        else => group.requests[0].kinds.push(name)
      }
    }

    for edit need in group.towns[0].also_needs { need.kinds = [] }
    group
  })
}

fn spaced_anyhow(letters: [Char], edit rng: random.Rng) -> Name {
  gaps: [Str] = ["", "", "", " ", "  ", "\u{a0}", "\u{2009}", "\u{3000}"]
  var name = ""
  for letter in letters { name += "{gaps[rng.below(gaps.size)]}{letter}" }
  name + gaps[rng.below(gaps.size)]
}

test "however they're spaced, two names of any sort are twins just if their letters are alike" {
  alphabet = "eiLé7.-'(李\u{301}".char_list()
  for seed in 0..200 {
    var rng = random.new(u64(seed))
    letters = List.filled_by(rng.between(2, 6), _ => alphabet[rng.below(alphabet.size)])
    name = spaced_anyhow(letters, edit rng)
    twin = spaced_anyhow(letters, edit rng)
    if twin == name { continue }
    for group in groups_naming(name, twin) { expect group.validate() fails }
    for group in groups_naming(name, spaced_anyhow(letters[1..], edit rng)) {
      expect group.validate() succeeds
    }
  }
}

fn are_twins(first: Name, second: Name) -> Bool {
  check_unique("volunteer", [first, second]) catch _ { return true }
  false
}

test "every letter is the twin of its capital and its small form, in Turkish too" {
  letters = chars_that_are("Cased")
  expect letters.size > 4000
  for letter in letters {
    name = "Jo{letter}n"
    parts = unicode.nfd(name)
    for twin in [name, parts.replace("i", "İ"), parts.replace("I\u{307}", "i").replace("I", "ı")] {
      expect are_twins(name, unicode.upper(twin)) and are_twins(name, unicode.lower(twin))
    }
  }
}

test "I, i, ı and İ are one letter in every sort of name, and under any accent" {
  first = each("I", "i", "ı", "İ")
  second = each("i", "ı", "İ", "I\u{307}", "i\u{307}")
  if first == second { return }
  for group in groups_naming("Al{first}", "Al{second}") { expect group.validate() fails }
  for accent in chars_that_are("Diacritic") {
    expect are_twins("Al{first}{accent}", unicode.nfc("Al{second}{accent}"))
  }
}

test "every accent makes another name, but for the dot on an i" {
  for code in 0x300..0x340 {
    accent = Char.of(u32(code)) else panic("it's valid")
    for letter in "IiıİíïeZjl".chars {
      expect are_twins("Ali{letter}", "Ali{letter}{accent}")
        == (accent == '\u{307}' and "Iiıİ".contains("{letter}"))
    }
  }
}

const apostrophes = "'\u{2018}\u{2019}\u{2bc}"
const dashes = "-\u{2010}\u{2011}\u{2012}\u{2013}\u{2014}\u{2015}\u{2212}"

test "these apostrophes are one character, and so are these dashes, but no other marks are" {
  var marks = "{apostrophes}{dashes}`\u{b4}\u{2bb}\u{2032} ".char_list()
  marks += chars_that_are("Dash") + chars_that_are("Quotation_Mark")
  for a in marks {
    for b in marks.filter(mark => mark != a) {
      names: List<Name> = ["Jo{a}Lee{a}Ng", "Jo{b}Lee{b}Ng"]
      if [apostrophes, dashes].any(alike => alike.contains("{a}") and alike.contains("{b}")) {
        expect check_unique("volunteer", names) fails :listed_twice(_, _)
        expect check_spelling(names) fails :two_spellings(_, _)
      } else {
        expect check_unique("volunteer", names) succeeds
        expect check_spelling(names) succeeds
      }
    }
  }
}

// Ignoring its case turns this one letter into an apostrophe and an n.
expect check_unique("volunteer", ["\u{149}", "\u{2bc}n"]) fails :listed_twice(_, _)

test "every station that's named has to exist" {
  var group = sample()
  match each(0..4) {
    0 => group.stations[0].minutes_to["Z"] = 5
    1 => group.towns[0].minutes_from["Z"] = 5
    2 => group.vehicles[0].station = "Z"
    else => group.volunteers[0].station = "Z"
  }

  expect group.validate() fails :unknown_station(_, "Z")
}

test "a skill or a kind has one spelling" {
  var group = sample()
  group.requests[0].kinds = ["Tanker"]
  expect group.validate() fails :two_spellings("tanker", "Tanker")
  group.volunteers[0].skills = ["Leader"]
  expect group.validate() fails :two_spellings("leader", "Leader")
}

test "two needs can't have one label, however it's typed" {
  var group = sample()
  add_need(edit group.towns[0], "tanker")
  if each(true, false) {
    add_need(edit group.towns[0], each("tanker", "Tanker", " tanker", "tanker\u{a0}"))
  } else {
    add_town(edit group, each("Ash (tanker)", "ash  (Tanker)"), 1, [])
  }

  expect group.validate() fails :listed_twice("need", _)
}

test "two towns may each have a need of one name, for a kind that nobody has or for no vehicles" {
  var group = sample()
  add_town(edit group, "Box", 1, ["A"])
  for at, edit town in group.towns { add_need(edit town, "rescue", vehicles: at) }
  expect group.validate() succeeds
}

test "a need can't spell a kind differently from a vehicle" {
  var group = sample()
  add_need(edit group.towns[0], "Tanker")
  expect group.validate() fails :two_spellings("tanker", "Tanker")
}

test "a travel time holds both ways, unless each way has its own" {
  hill = Station { name: "Hill", minutes_to: Map.of_pairs([("Vale", 10)]) }
  var vale = Station { name: "Vale" }
  expect vale.travel_minutes(hill) == 10 and vale.travel_minutes(vale) == 0
  vale.minutes_to["Hill"] = 25
  expect vale.travel_minutes(hill) == 25 and hill.travel_minutes(vale) == 10
  expect hill.travel_minutes(Station { name: "Far" }) is none
}

// What the group officer supplies: the group's stations, towns, vehicles and volunteers, and the
// requests from other districts. Records refer to each other by name.
import json { Json }
import unicode

// The skill that lets a volunteer lead a crew.
pub const leader_skill = "leader"

// What a draft says is missing when it can't fill a seat that any rested volunteer may take.
pub const basic_skill = "firefighter"

pub type Amount = Int where it >= 0
pub type Positive = Int where it >= 1
pub type CrewSize = Int where it >= 2, "must be at least 2, for a leader and a driver"
pub type Name = Text where is_name(it), "must be one line of text, and not blank"

pub data Group {
  rules: Rules,
  stations: List<Station>,
  towns: List<Town>,
  vehicles: List<Vehicle>,
  volunteers: List<Volunteer>,
  requests: List<Request>,
}

pub Group is Json

pub data Rules {
  min_rest_hours: Amount,
  max_move_minutes: Amount,    // how far a vehicle may be moved to stand at another station
  max_muster_minutes: Amount,  // how far a volunteer may travel to join a team that's lent
}

pub data Station { name: Name, minutes_to: Map<Text, Amount> = Map() }

// A town's basic need is `vehicles` crewed vehicles of any kind, at stations no more than
// `within_minutes` away.
pub data Town {
  name: Name,
  vehicles: Amount,
  within_minutes: Amount,
  minutes_from: Map<Text, Amount>,
  also_needs: List<FurtherNeed> = [],
}

// It uses its town's travel times, and a vehicle may count for it as well as for the other needs.
pub data FurtherNeed {
  name: Name,
  vehicles: Amount,
  within_minutes: Amount,
  kinds: List<Name> = [],  // empty if any kind will do
}

pub data Vehicle {
  name: Name,
  station: Name,
  crew: CrewSize,
  kind: Name = "tanker",
  licence: Name = "driver",  // the skill that its drivers need
  stays_in_group: Bool = false,
}

pub data Volunteer {
  name: Name,
  station: Name,
  rest_hours: Amount,
  skills: List<Name> = [],
  stays_in_group: Bool = false,
}

// `min_crew`, `drivers` and `specialists` apply to each of the vehicles.
pub data Request {
  name: Name,
  rank: Positive,  // 1 comes first
  vehicles: Positive,
  kinds: List<Name> = [],  // empty if any kind will do
  min_crew: CrewSize = 2,
  drivers: Positive = 2,
  specialists: List<Name> = [],  // a skill for each specialist's seat
}

pub type Mistake =
  | listed_twice(what: Text, name: Text)
  | unknown_station(named_by: Text, station: Text)
  | two_spellings(first: Text, second: Text)

pub Mistake is Shown {
  fn text(self) -> Text {
    match self {
      :listed_twice(what, name) => "the {what} \"{name}\" is listed twice"
      :unknown_station(named_by, station) => "{named_by} names an unknown station, \"{station}\""
      :two_spellings(first, second) => "\"{first}\" is also spelled \"{second}\""
    }
  }
}

// What a draft calls a town's further need, or its basic need if `need` is none.
pub fn label_of(town: Name, need: Name?) -> Name {
  if need is some(name) { "{town} ({name})" } else { town }
}

fn is_name(text: Str) -> Bool {
  text.chars.any(is_visible) and not text.chars.any(char => char.is_unsafe_to_print())
}

fn is_visible(char: Char) -> Bool {
  not char.is_space() and not unicode.is_default_ignorable(char)
}

// What a reader takes in from a name, which isn't its case, its spaces, what doesn't show, the
// dot on an i, or which apostrophe or dash was typed.
fn as_read(name: Str) -> Text {
  var visible = ""
  for char in name.chars {
    if is_visible(char) { visible.push_char(char) }
  }

  var key = ""
  for char in unicode.nfd(unicode.name_key(visible)).chars {
    if not is_dot_of_i(key, char) { key.push_char(plain_form(char)) }
  }

  key
}

// An İ comes apart as an i and a dot. Only accents that sit elsewhere, such as below the letter,
// may come between them, and those mean the same before the dot as after it.
fn is_dot_of_i(before: Str, char: Char) -> Bool {
  if char != '\u{307}' { return false }
  between = before.cut_last('i').1 else return false
  unicode.nfd("{between}{char}") == unicode.nfd("{char}{between}")
}

fn plain_form(char: Char) -> Char {
  match char {
    'ı' => 'i'
    '\u{2018}' | '\u{2019}' | '\u{2bc}' => '\''
    '\u{2010}'..='\u{2015}' | '\u{2212}' => '-'
    else => char
  }
}

// An unknown field is refused, since a misspelled "stays_in_group" would send someone away.
pub fn Group.from_json(source: [u8]) -> Group fails json.Error { json.decode_strict<Group>(source) }

// Fails with the first mistake in how the records name each other.
pub fn Group.validate(self) fails Mistake {
  check_unique("station", @stations.map(station => station.name))
  check_unique("town", @towns.map(town => town.name))
  check_labels(@towns)
  check_unique("vehicle", @vehicles.map(vehicle => vehicle.name))
  check_unique("volunteer", @volunteers.map(volunteer => volunteer.name))
  check_unique("request", @requests.map(request => request.name))

  for station in @stations {
    for other, _ in station.minutes_to { @check_station(station.name, other) }
  }

  for town in @towns {
    for station, _ in town.minutes_from { @check_station(town.name, station) }
  }

  for vehicle in @vehicles { @check_station(vehicle.name, vehicle.station) }
  for volunteer in @volunteers { @check_station(volunteer.name, volunteer.station) }

  var skills: List<Name> = [leader_skill]
  skills += @vehicles.map(vehicle => vehicle.licence)
  skills += @volunteers.flat_map(volunteer => volunteer.skills)
  skills += @requests.flat_map(request => request.specialists)
  check_spelling(skills)

  var kinds = @vehicles.map(vehicle => vehicle.kind)
  kinds += @requests.flat_map(request => request.kinds)
  for town in @towns { kinds += town.also_needs.flat_map(need => need.kinds) }
  check_spelling(kinds)
}

fn check_labels(towns: [Town]) {
  var labels = List<Name>()
  for town in towns {
    labels.push(town.name)
    labels += town.also_needs.map(need => label_of(town.name, need.name))
  }

  check_unique("need", labels)
}

// "Ann Lee" and "ann lee" are probably one person, who mustn't be given two seats.
fn check_unique(what: Str, names: [Name]) {
  var seen = Set<Text>()
  for name in names {
    if not seen.add(as_read(name)) { fail Mistake.listed_twice(what, name) }
  }
}

fn Group.check_station(self, named_by: Str, name: Str) {
  if not @stations.any(station => station.name == name) {
    fail Mistake.unknown_station(named_by, name)
  }
}

// Skills and kinds are compared exactly, so a "Driver" would silently not count as a "driver".
fn check_spelling(words: [Name]) {
  var spellings = Map<Text, Text>()
  for word in words {
    first = spellings.get_or_insert(as_read(word), word)
    if first != word { fail Mistake.two_spellings(first, word) }
  }
}

// A time that's given in only one direction holds for both. Returns none if neither is given.
pub fn Station.travel_minutes(self, to: Station) -> Amount? {
  if @name == to.name { return 0 }
  @minutes_to.get(to.name) else to.minutes_to.get(@name)
}

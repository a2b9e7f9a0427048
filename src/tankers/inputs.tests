// Short ways to write the command's input. They make JSON by hand, as an officer would, so that the
// tests don't depend on the library's own writer. A list that's passed as a Str is its items' JSON.

pub fn group_of(
  vehicles: [Text],
  volunteers: [Text],
  towns: [Text],
  requests: Str = "",
  stations: Str = `{"name": "Ash"}`,
) -> Text {
  """
    \{"rules": \{"min_rest_hours": 10, "max_move_minutes": 30, "max_muster_minutes": 20},
     "stations": [{stations}],
     "towns": [{towns.join(", ")}],
     "vehicles": [{vehicles.join(", ")}],
     "volunteers": [{volunteers.join(", ")}],
     "requests": [{requests}]}
    """
}

// `more` is any other fields.
pub fn vehicle(name: Str, station: Str = "Ash", crew: Int = 2, more: Str = "") -> Text {
  record(name, "\"station\": \"{station}\", \"crew\": {crew}", more)
}

// A rested volunteer for each name.
pub fn people(
  names: [Str],
  skills: Str = `"leader", "driver"`,
  station: Str = "Ash",
  more: Str = "",
) -> List<Text> {
  fields = "\"station\": \"{station}\", \"rest_hours\": 12, \"skills\": [{skills}]"
  names.map(name => record(name, fields, more))
}

pub fn town(
  name: Str,
  also_needs: Str = "",
  vehicles: Int = 1,
  minutes_from: Str = `{"Ash": 5}`,
) -> Text {
  fields = "\"vehicles\": {vehicles}, \"within_minutes\": 15, \"minutes_from\": {minutes_from}"
  record(name, fields, if also_needs.is_empty() { "" } else { "\"also_needs\": [{also_needs}]" })
}

pub fn need(name: Str, kinds: Str, vehicles: Int = 1, within: Int = 15) -> Text {
  record(name, "\"vehicles\": {vehicles}, \"within_minutes\": {within}, \"kinds\": [{kinds}]")
}

// A request for one vehicle.
pub fn north(more: Str = "") -> Text { record("North", `"rank": 1, "vehicles": 1`, more) }

fn record(name: Str, fields: Str, more: Str = "") -> Text {
  comma = if more.is_empty() { "" } else { ", " }
  "\{\"name\": \"{name}\", {fields}{comma}{more}}"
}

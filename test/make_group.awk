# Prints a made-up group: brigades on a rough grid, each with its town, and more requests than they
# can meet. Run it with -v stations=N -v requests=N -v seed=N. With -v further=1, each town also
# needs a tanker and a second vehicle.

# awk's own rand() differs between versions.
function below(n) { seed = (seed * 16807) % 2147483647; return int(seed / 7) % n }
function chance(percent) { return below(100) < percent }
function add(list, item) { return list == "" ? item : list ", " item }
function minutes(a, b) { return int(sqrt((x[a] - x[b]) ^ 2 + (y[a] - y[b]) ^ 2)) + 3 }
function begin_list(name) { printf ",\n\"%s\": [", name; separator = "" }
function record(fields) { printf "%s\n  {%s}", separator, fields; separator = "," }

function times_from(a,    b, list) {
  for (b = 0; b < stations; b++) {
    if (minutes(a, b) <= 60) list = add(list, "\"S" b "\": " minutes(a, b))
  }
  return "{" list "}"
}

function skills(    list) {
  if (chance(30)) list = add(list, "\"leader\"")
  if (chance(55)) list = add(list, chance(60) ? "\"driver\", \"HR\"" : "\"driver\"")
  if (chance(10)) list = add(list, "\"chainsaw\"")
  return "[" list "]"
}

BEGIN {
  width = int(sqrt(stations))
  for (s = 0; s < stations; s++) {
    x[s] = s % width * 13 + below(9)
    y[s] = int(s / width) * 13 + below(9)
  }

  printf "{\"rules\": {\"min_rest_hours\": 10, \"max_move_minutes\": 30, \"max_muster_minutes\": 20}"

  begin_list("stations")
  for (s = 0; s < stations; s++) record("\"name\": \"S" s "\", \"minutes_to\": " times_from(s))
  printf "]"

  tanker = "\"name\": \"tanker\", \"vehicles\": 1, \"within_minutes\": 20, \"kinds\": [\"tanker\"]"
  backup = "\"name\": \"backup\", \"vehicles\": 2, \"within_minutes\": 25"
  begin_list("towns")
  for (s = 0; s < stations; s++) {
    need = "\"vehicles\": " (chance(20) ? 2 : 1)
    need = add(need, "\"within_minutes\": " (chance(30) ? 15 : 20))
    if (further) need = add(need, "\"also_needs\": [{" tanker "}, {" backup "}]")
    record("\"name\": \"Town " s "\", " need ", \"minutes_from\": " times_from(s))
  }
  printf "]"

  kinds[0] = "\"crew\": 3, \"kind\": \"light\""
  kinds[1] = kinds[2] = "\"crew\": 4"
  kinds[3] = "\"crew\": 5, \"licence\": \"HR\""
  begin_list("vehicles")
  for (s = 0; s < stations; s++) {
    for (n = 1 + below(3); n > 0; n--) {
      record("\"name\": \"Truck " s "-" n "\", \"station\": \"S" s "\", " kinds[below(4)])
    }
  }
  printf "]"

  begin_list("volunteers")
  for (s = 0; s < stations; s++) {
    for (n = 6 + below(15); n > 0; n--) {
      person = "\"name\": \"Person " s "-" n "\", \"station\": \"S" s "\", \"skills\": " skills()
      person = add(person, "\"rest_hours\": " (4 + below(40)))
      record(chance(25) ? add(person, "\"stays_in_group\": true") : person)
    }
  }
  printf "]"

  begin_list("requests")
  for (n = 1; n <= requests; n++) {
    request = "\"name\": \"District " n "\", \"rank\": " n ", \"vehicles\": " (1 + below(5))
    if (chance(60)) request = add(request, "\"kinds\": [\"tanker\"]")
    record(chance(25) ? add(request, "\"specialists\": [\"chainsaw\"]") : request)
  }
  print "]}"
}

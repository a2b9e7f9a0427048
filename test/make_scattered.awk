# Prints a made-up group of 60 brigades, scattered over a map. Each has one crew for three kinds of
# vehicle, and its town needs some of each kind. Run it with -v seed=N -v needed=N -v within=N. With
# -v stride=N, which mustn't share a factor with 60, the stations are listed in another order.

# awk's own rand() differs between versions.
function below(n) { seed = (seed * 16807) % 2147483647; return int(seed / 7) % n }
function add(list, item) { return list == "" ? item : list ", " item }
function minutes(a, b) { return int(sqrt((x[a] - x[b]) ^ 2 + (y[a] - y[b]) ^ 2)) + 3 }

BEGIN {
  count = 60
  split("tanker pumper rescue", kinds)
  for (s = 0; s < count; s++) { x[s] = below(85); y[s] = below(85) }
  for (k = 1; k <= 3; k++) {
    need = "\"vehicles\": " needed ", \"within_minutes\": " within
    needs = add(needs, "{\"name\": \"" kinds[k] "\", \"kinds\": [\"" kinds[k] "\"], " need "}")
  }

  for (s = 0; s < count; s++) {
    stations = add(stations, "{\"name\": \"S" (stride ? s * stride % count : s) "\"}")

    times = ""
    for (t = 0; t < count; t++) times = add(times, "\"S" t "\": " minutes(s, t))
    town = "\"name\": \"S" s "\", \"vehicles\": 1, \"within_minutes\": 15"
    towns = add(towns, "{" town ", \"minutes_from\": {" times "}, \"also_needs\": [" needs "]}")

    here = "{\"station\": \"S" s "\", \"name\": \"S" s "-"
    for (k = 1; k <= 3; k++) {
      vehicles = add(vehicles, here k "\", \"crew\": 4, \"kind\": \"" kinds[k] "\"}")
    }
    for (n = 1; n <= 4; n++) {
      people = add(people, here n "\", \"rest_hours\": 12, \"skills\": [\"leader\", \"driver\"]}")
    }
  }

  print "{\"rules\": {\"min_rest_hours\": 10, \"max_move_minutes\": 30, \"max_muster_minutes\": 20},"
  print "\"stations\": [" stations "],\n\"towns\": [" towns "],\n\"vehicles\": [" vehicles "],"
  print "\"volunteers\": [" people "],\n\"requests\": []}"
}

{
  "rules": {"min_rest_hours": 10, "max_move_minutes": 30, "max_muster_minutes": 15},
  "stations": [
    {"name": "Ironbark", "minutes_to": {"Wattle Flat": 25, "Mallee": 15}},
    {"name": "Wattle Flat", "minutes_to": {"Mallee": 35}},
    {"name": "Mallee"},
    {"name": "Stony Creek", "minutes_to": {"Mallee": 45}}
  ],
  "towns": [
    {"name": "Ironbark", "vehicles": 1, "within_minutes": 10, "minutes_from": {"Ironbark": 3, "Mallee": 15}},
    {"name": "Wattle Flat", "vehicles": 1, "within_minutes": 15, "minutes_from": {"Wattle Flat": 4, "Ironbark": 25}},
    {"name": "Mallee Bend", "vehicles": 1, "within_minutes": 15, "minutes_from": {"Mallee": 8, "Ironbark": 22}},
    {"name": "Stony Creek", "vehicles": 1, "within_minutes": 20, "minutes_from": {"Stony Creek": 5, "Mallee": 45}}
  ],
  "vehicles": [
    {"name": "Ironbark 1", "station": "Ironbark", "crew": 3},
    {"name": "Ironbark 2", "station": "Ironbark", "crew": 3},
    {"name": "Wattle Heavy", "station": "Wattle Flat", "crew": 4, "kind": "heavy tanker", "licence": "HR"},
    {"name": "Mallee Light", "station": "Mallee", "crew": 3, "kind": "light"},
    {"name": "Stony Creek 1", "station": "Stony Creek", "crew": 3}
  ],
  "volunteers": [
    {"name": "Ava", "station": "Ironbark", "rest_hours": 24, "skills": ["leader"]},
    {"name": "Ben", "station": "Ironbark", "rest_hours": 14, "skills": ["driver"]},
    {"name": "Cam", "station": "Ironbark", "rest_hours": 12},
    {"name": "Dee", "station": "Ironbark", "rest_hours": 30, "skills": ["leader", "driver"]},
    {"name": "Eli", "station": "Ironbark", "rest_hours": 16, "skills": ["driver"]},
    {"name": "Fay", "station": "Ironbark", "rest_hours": 20, "stays_in_group": true},
    {"name": "Gus", "station": "Wattle Flat", "rest_hours": 18, "skills": ["leader"]},
    {"name": "Hana", "station": "Wattle Flat", "rest_hours": 36, "skills": ["driver", "HR"]},
    {"name": "Ian", "station": "Wattle Flat", "rest_hours": 12, "skills": ["driver", "HR"]},
    {"name": "Jo", "station": "Wattle Flat", "rest_hours": 11},
    {"name": "Kit", "station": "Wattle Flat", "rest_hours": 6, "skills": ["leader", "chainsaw"]},
    {"name": "Lou", "station": "Mallee", "rest_hours": 15, "skills": ["leader"]},
    {"name": "Mia", "station": "Mallee", "rest_hours": 22, "skills": ["driver"]},
    {"name": "Ned", "station": "Mallee", "rest_hours": 13, "skills": ["driver"]},
    {"name": "Ola", "station": "Stony Creek", "rest_hours": 40, "skills": ["leader"]},
    {"name": "Pat", "station": "Stony Creek", "rest_hours": 4, "skills": ["driver"]},
    {"name": "Raj", "station": "Stony Creek", "rest_hours": 12},
    {"name": "Sue", "station": "Stony Creek", "rest_hours": 19}
  ],
  "requests": [
    {"name": "Grampians", "rank": 1, "vehicles": 1, "kinds": ["heavy tanker"]},
    {"name": "Otways", "rank": 2, "vehicles": 1, "kinds": ["light"]},
    {"name": "Gippsland", "rank": 3, "vehicles": 1, "drivers": 1, "specialists": ["chainsaw"]}
  ]
}

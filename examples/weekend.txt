DRAFT DEPLOYMENT, for the group officer's approval
1 of 3 requests met, 1 move, 1 town short of cover

Loans
  Grampians
    Wattle Heavy
      crew: Gus (leader), Hana (driver), Ian (driver), Jo
      without the moves, leaves exposed: Wattle Flat

Unmet requests
  Otways
    would leave short of cover: Mallee Bend
  Gippsland
    missing skill: chainsaw
    would leave short of cover: Mallee Bend

Moves, to make before the teams leave
  Ironbark 1 to Wattle Flat
    crew: Dee (leader), Eli (driver), Fay
    needed by: Wattle Flat

At home
  Ironbark 2
    crew: Ava (leader), Ben (driver), Cam
    needed by: Ironbark
  Mallee Light
    crew: Lou (leader), Mia (driver), Ned
    needed by: Mallee Bend

Without a crew
  Stony Creek 1
    missing skill: driver

Cover, in crewed vehicles within reach
  Town         Required  Before  After
  Ironbark            1       2      1
  Wattle Flat         1       1      1
  Mallee Bend         1       1      1
  Stony Creek         1       0      0  EXISTING GAP

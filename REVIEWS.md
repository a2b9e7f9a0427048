# Reviews

## 2027-01-08, at 09f5072

### Bug 1. Names that differ only by a space are accepted, so one person gets two assignments
Input:

    {"rules": {"min_rest_hours": 10, "max_move_minutes": 30, "max_muster_minutes": 20},
     "stations": [{"name": "Ash"}],
     "towns": [{"name": "Ash", "vehicles": 1, "within_minutes": 15, "minutes_from": {"Ash": 5}}],
     "vehicles": [{"name": "Ash 1", "station": "Ash", "crew": 2},
                  {"name": "Ash 2", "station": "Ash", "crew": 2}],
     "volunteers": [{"name": "J. Smith", "station": "Ash", "rest_hours": 12, "skills": ["leader"]},
                    {"name": "J.Smith", "station": "Ash", "rest_hours": 12, "skills": ["leader"]},
                    {"name": "Bob", "station": "Ash", "rest_hours": 12, "skills": ["driver"]},
                    {"name": "Di", "station": "Ash", "rest_hours": 12, "skills": ["driver"]}],
     "requests": [{"name": "North", "rank": 1, "vehicles": 1, "drivers": 1}]}

**The right answer** is exit code 1 and "is listed twice". README.md and NOTES.md both say that names which differ only in spacing are refused, and so are two such spellings of a skill or a kind.

**The program** exits with 0. J. Smith leads the lent truck, J.Smith leads the town's only cover, and the draft says "0 towns short of cover". It also accepts "Pat McKay" with "Pat Mc Kay", and "Jo Lee-Ng" with "Jo Lee - Ng". Kinds go the same way: when a town needs a "Cat1" and its truck is a "Cat 1", that truck is lent, and the need is shown as an existing gap.

A line in src/group.tests expects "Ann Lee" and "AnnLee" to be two people, so the author may have meant only extra spaces. Neither README.md nor NOTES.md says that.

### Bug 2. Fifty small brigades take five minutes and 1.5 GB, even at `--effort 0`
Input: what this Python prints. Each brigade has a tanker, a pumper, a rescue and one crew. Each town also needs two of each kind within 20 minutes. There are no requests, and no move is possible.

    import json, math, random
    r = random.Random(3)
    xy = {f"S{i}": (r.randrange(85), r.randrange(85)) for i in range(50)}
    kinds = ["tanker", "pumper", "rescue"]
    print(json.dumps(dict(
      rules=dict(min_rest_hours=10, max_move_minutes=30, max_muster_minutes=20),
      stations=[dict(name=s) for s in xy],  # west to east: sorted(xy, key=xy.get)
      towns=[dict(name=s, vehicles=1, within_minutes=15,
        minutes_from={t: int(math.dist(xy[s], xy[t])) + 3 for t in xy},
        also_needs=[dict(name=k, kinds=[k], vehicles=2, within_minutes=20) for k in kinds])
        for s in xy],
      vehicles=[dict(name=f"{s} {k}", station=s, crew=4, kind=k) for s in xy for k in kinds],
      volunteers=[dict(name=f"{s}-{i}", station=s, rest_hours=12, skills=["leader", "driver"])
        for s in xy for i in range(4)],
      requests=[])))

**The right answer** is a draft in seconds. With just the stations listed from west to east, as in the comment, it takes 0.7 seconds and 14 MB, and gives the same Befores and gaps. README.md warns of time that `--effort` can't limit only at a station with many different vehicles, and these have three.

**The program** took 286 seconds and 1.5 GB, both at `--effort 0` and at the default. This is rare, and I saw it only in large groups. Of 800 like it with 50 brigades, no other took over 12 seconds. Of 200 with 60 brigades and more varied fleets, three took 55 seconds, 127 seconds and over 240. The worst that I saw with 40 took 10.

### For the owner to decide
README.md or NOTES.md names each of these, so I don't count them as bugs.
- **Should a truck go without its own driver when a town depends on that driver?** It does, though the ticket makes no such exception. To see it, add a town that only Ash reaches to the own-driver ticket's case 7. Ann stays to crew Ash 2, and Ash 1 is marked.
- **How many moves are own drivers worth?** There's no limit. They added three or more moves to 27 of 3,000 drafts for ten brigades, and to 29 of 800 for twenty. One of those went from no moves to seven. The draft doesn't say which moves are only for a driver.
- **Should the draft say when more effort might save a move, or free an own driver?** It says neither. Twenty times the default effort saved a move in 7 of 1,000 drafts for twenty brigades. `--effort 0` cost a team its own driver in 8 of 600 drafts for ten, though I saw none lost at the default.

### What else I tried, and found right
- 30,000 tiny groups, at the default effort and at 0, against a brute-force model of my own. It compared each Before, certain refusals and what they blame, certain gaps and missing skills, and at the default effort, own drivers in turn and the fewest moves. The groups had times and rest at each limit, tied ranks, different times each way, and licences named "leader" or "firefighter".
- 3,800 connected groups of 10 and 20 brigades, against the build from before own drivers. The loans and refusals were the same, no need was shorter, no draft was much slower, and no marked team could get an own driver by swapping seats. Another 3,000 ran at four efforts with no panic.
- Input that's empty, cut short, doubled, nested, in UTF-16, or the program's own output. A byte order mark, repeated keys, nulls, fractions, control characters and empty lists. Each number in the example set to 0, -1, and up to 2^63. A full disk.

## 2027-01-08, at 6f86790
A second look, where the review above didn't go. The code hasn't changed since, so its two bugs stand. I found one more, which is narrow, and no wrong loan, refusal or cover.

### Bug 3. A Turkish name and its capitals are accepted as two people
Input: Bug 1's, with "Yılmaz" (whose ı is U+0131) in place of "J. Smith", and "YILMAZ" in place of "J.Smith".

**The right answer** is exit code 1 and "is listed twice". README.md and NOTES.md say that names which differ only in case are refused, and "YILMAZ" is how "Yılmaz" is written in capitals, as on many rosters.

**The program** exits with 0. Yılmaz leads the lent truck, YILMAZ leads the town's only cover, and the draft says "0 towns short of cover". It also accepts "Aylin" with its Turkish capitals, "AYLİN". It refused each of the other 3,015 default case mappings that I tried, which is all that Python knows.

### For the owner to decide
README.md or NOTES.md names each of these, so I don't count them as bugs.
- **Should a team say what it exposes when two needs are left to share one crew?** It says nothing, since each need is judged alone. Give Ash a tanker, a pumper, a light unit and two crews, and have its town need a tanker and a pumper. Birch, 25 minutes away, has a crewed tanker. Lend the light unit, and Birch's tanker moves to Ash, only because of that loan. Yet the team has no "leaves exposed" line. An officer who approves the loan and strikes out the move leaves Ash without a tanker. Only the move's "needed by" warns him.
- **Should the draft warn of a need for a kind that no vehicle has?** In that group, write the need's kind as "pumpers", and ask for a "pumper". The town's only pumper is lent, and its row says "EXISTING GAP", with no hint of the cause.
- **Is a minute or two acceptable for 100 brigades, even at `--effort 0`?** README.md says to lower the effort there, but that only goes so far. test/make_group.awk with 100 stations, 70 requests and seed 1 took about a minute at effort 0, or two with further needs. At the default, I stopped it after 500 seconds. Sixty brigades took under 10 seconds at effort 0. Also, one group of 20 brigades with 200 needs and 80 gaps took over 100 seconds at the default, and under one at effort 0.
- **On the last review's question about more effort:** an own driver can be lost at the default too. In 3 of 874 groups of 20 brigades with scarce drivers, 30 times the effort gave one to a team that was marked, with the same vehicles lent and each need as well met. In another, it cut ten moves to six. None of the drafts said that it might.

### What else I tried, and found right
- 42,800 connected groups of up to 14 brigades, some with eight vehicles at a station, five kinds and three licences. Each ran at three efforts, with its stations, vehicles and volunteers shuffled. None panicked, and no run contradicted another's Before, certain refusal or certain gap. "Leaves exposed", "needed by" and missing skills all matched a model of my own.
- 3,000 groups built from a known deployment that meets every request and need with nobody to spare. The program did as well in 2,996, and warned of its doubt in the other four.
- The library, from another project: 500 groups, planned in eight tasks at a time. Groups and drafts came back the same from JSON, and each report matched the command's.
- 1,750 groups of 20 and 40 brigades with scarce drivers, timed against the build from before own drivers. The largest ratio was from 0.04 seconds to 1.2.
- Accents typed two ways, ligatures, wide characters, emoji and direction marks in names. Keys repeated by way of an escape. A link, a loop of links, a folder, a file name that isn't UTF-8, a slow pipe, and closed input and output.

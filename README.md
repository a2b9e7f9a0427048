# Lending Tankers, Keeping Cover
A library, with a small command, for a fire brigade group officer who is asked to lend trucks. It builds complete teams for the requests in order of rank, moves the remaining trucks so that the home towns keep their cover, crews as many of those at home as it can, and says what stands behind each request that it can't meet. The result is a draft for the officer to approve.

    stet build src/tankers/main.stet -o tmp/tankers
    tmp/tankers examples/weekend.json          # prints examples/weekend.txt
    tmp/tankers examples/weekend.json --json   # the same draft, for another program

Part of that draft:

    Loans
      Grampians
        Wattle Heavy
          crew: Gus (leader), Hana (driver), Ian (driver), Jo
          without the moves, leaves exposed: Wattle Flat

    Unmet requests
      Otways
        would leave short of cover: Mallee Bend
      Gippsland
        missing skill: chainsaw
        would leave short of cover: Mallee Bend

    Moves, to make before the teams leave
      Ironbark 1 to Wattle Flat

A team **leaves exposed** only a need that would be below the cover it must keep if the moves were struck out. The teams leave in order of rank, and then as their vehicles are listed. Each one that the need can't spare is held back, and lists it. It can spare a team if the brigades within its reach could still cover it from home, while every other need keeps what it has with the moves struck out, up to the cover it must keep. Other brigades' vehicles stay as drafted. If that can't be done even before any team leaves, the need is judged alone. If a search stops at its limit, the team is held back and lists the need.

A lent vehicle goes with a driver from its own brigade, if one is rested, holds its licence and may leave the group. Other seats change hands to allow it, and a vehicle at home may lose its crew or be moved. But it never changes which requests are met or which vehicles go, and never leaves a town's need short, or shorter. If the teams can't all have one, they're taken in order of rank, and then as their vehicles are listed. A team with none, for whatever reason, has the line **no driver from its own brigade** after its crew, and its `lacks_own_driver` is true.

It exits with 0 when it prints a draft, even one with gaps or unmet requests, 1 for a mistake in the input, 2 for a bad option or an unreadable file, and 3 if output was lost. A closed pipe ends it with SIGPIPE.

## The input
One JSON object, as in examples/weekend.json. Numbers are whole, and a field with a default in brackets may be left out.

| Part | Fields |
|-|-|
| `rules` | `min_rest_hours` for any crew, `max_move_minutes` for a vehicle to move to another station, and `max_muster_minutes` for a volunteer to join another brigade's loan |
| `stations` | `name`, and `minutes_to` other stations (none) |
| `towns` | `name`, the crewed `vehicles` that it needs `within_minutes`, `minutes_from` each station, and what it `also_needs` (none) |
| `also_needs` | `name`, the crewed `vehicles` that it calls for `within_minutes`, and their `kinds` (any) |
| `vehicles` | `name`, `station`, its full `crew`, `kind` ("tanker"), the skill that's its `licence` ("driver"), `stays_in_group` (false) |
| `volunteers` | `name`, `station`, `rest_hours` by the start, `skills` (none), of which "leader" lets them lead, `stays_in_group` (false). List only trained firefighters who are available |
| `requests` | `name`, `rank`, where 1 is first, how many `vehicles`, and their `kinds` (any). For each vehicle: `min_crew` (2), `drivers` (2), and a skill for each of its `specialists` (none) |

A town's own `vehicles` and `within_minutes` are its basic need, which any kind meets. Its further needs use the same travel times, and a crewed vehicle counts for every need whose kinds and time it fits. This is "something within 10 minutes, a tanker within 15, and two vehicles within 25":

    {"name": "Ash", "vehicles": 1, "within_minutes": 10, "minutes_from": {"Ash": 5, "Birch": 22},
     "also_needs": [{"name": "tanker", "vehicles": 1, "within_minutes": 15, "kinds": ["tanker"]},
                    {"name": "backup", "vehicles": 2, "within_minutes": 25}]}

The draft labels those needs "Ash", "Ash (tanker)" and "Ash (backup)", and gives each a row of cover. All basic needs have priority, in the towns' order, and then the further needs, by town and as listed. A need's Before is the most that it can get with nothing lent or moved, while each need ahead of it keeps the lesser of its Required and its Before.

A need may name a kind that no vehicle in the group has, since that vehicle may be under repair. But it may be misspelled, so a line like this follows the count of requests met:

    WARNING: no vehicle is of kind "pumpers", named by: Ash (pumper), Birch (pumper)

There's one for each such kind, in the order that the cover table's needs first name them, even if a need is for no vehicles. Every row of cover has its own need's in `unknown_kinds`, as listed and without repeats. A request's kinds get no warning.

Two names or labels that differ only in case, spaces, invisible characters, or the kind of apostrophe or dash, such as O'Brien and O’Brien, are refused as one that's listed twice. So are two such spellings of a skill or a kind. Spaces don't count at all, so AnnLee is Ann Lee. I, i and the Turkish ı and İ are one letter. NOTES.md lists the characters. Names that differ by a full stop or another accent are two people, such as J. Smith and J Smith, or René and Rene. So are those that differ in any other way, such as OBrien and O'Brien. Every name prints as it's written.

## The library
Add it to a Stet project with `stet add DIR local/tankers`, where DIR is this folder. tankers.stet lists all that it offers. You can build a `Group` directly, from the types in src/group.stet. src/draft.stet describes the result, and `tankers.report(draft)` formats it. A row of cover has its `town`, and a further need's name in `need`, which `--json` leaves out of a basic row. A refusal's `towns`, and a vehicle's `exposes` and `needed_by`, hold labels.

    import local/tankers { Group }

    pub fn needs_with_gaps(source: Str) -> List<Text> {
      draft = tankers.plan(Group.from_json(source))
      draft.cover.filter(cover => cover.status is :gap).map(cover => "{cover.label()}")
    }

## How hard it searches
Each search stops after `--effort` dead ends (2,000). If that leaves a request neither met nor ruled out, the draft marks it **not certain**. If the refusal stands but might name a need, a skill or a shortage that isn't in the way, it's marked **may be overstated**. If it gives up on narrowing a need's gap, that row ends **more effort might narrow it**, and its `is_gap_certain` is false. Any other gap can only be narrowed by giving up a request that's met, taking a need below the cover that it has to keep, or widening the gap of a need ahead of it. More effort might also save a move or free an own driver, even beyond the default, and the draft doesn't say when. If a need depends on an own driver, it takes a search to free them, and if that stops, the team is marked like any other that has none. A search that stops can also make a team list a need that could have spared it. The rules that are checked on every call, below, hold at any effort.

On made-up groups that were asked for more than they had, 20 brigades took 1 to 3 seconds, and 40 took about 10. For 100 brigades with 70 requests, allow a minute or two at `--effort 0`. At the default, that took over eight minutes. With up to 20 brigades, from 5% to 40% of refusals weren't certain, most where crews were scarce, though 15 times the effort met only one more request in 100 such groups. In 300 groups of 12 brigades, about one refusal in six was marked as perhaps overstated, and 20 times the effort changed which requests were met in two groups, and narrowed a gap in one.

With two further needs for each town, 20 brigades took up to 6 seconds, or 11 where crews were very scarce, and 40 took about 40. Each need's Before, and the last choice of which vehicles each brigade crews, are exact, so `--effort` doesn't limit them. For 20 ordinary brigades, Before takes about a tenth of a second at most. But both grow steeply at a station with many different vehicles and crews for only some. One with 20 needed kinds took 4 seconds, and one with 40 vehicles of four kinds and three licences took 17.

They also take longer when many brigades each have to choose among kinds, in whatever order the stations are listed. Sixty brigades, each with one crew for three kinds and a town that needs two of each, took up to 2 seconds, or 5 with four kinds. A hundred took up to 2 seconds, or 20 with four kinds. Twenty brigades, each with two crews for eight kinds that every town needs, took from 2 to 35. These are timings of made-up groups and not bounds, since an exact answer can take far longer for an unlucky one.

## What's checked, proved and tested
**Checked on every call,** at any effort. The planner panics rather than return a draft that breaks one of these:
- Each need keeps its required cover, or the Before that its row shows if that's less. Only vehicles of the right kind, within the need's own time, count.
- Every gap is reported, and only a gap is marked "more effort might narrow it".
- A basic need's Before is the most that it can get with nothing lent or moved.
- A brigade that lends no vehicle and no person, and has no vehicle moved, keeps as many crews as it could make before, unless a need for certain kinds can't spare one of its vehicles. That it then gives up no more than it has to is only tested.
- No vehicle or volunteer has two assignments.
- Every team, and every vehicle counted as cover, has its full count of rested crew, with a qualified leader and drivers, and any specialists that were asked for. Nothing that has to stay in the group is lent.
- A vehicle's `lacks_own_driver` is true exactly when it's lent and none of its drivers is from its brigade. Finding it such a driver, without changing which vehicles are lent, is only tested.
- No vehicle is moved, and no volunteer joins a team, from further away than the rules allow.
- Every move is one that some need depends on. If that vehicle alone stayed home, the need would be short, or shorter.
- Each request is listed once, as met or as unmet, and each list is in order of rank. A met request gets all of its vehicles, and an unmet one gets none.
- No request is refused while enough teams that would do for it, crewed as they are, go to requests ranked below it.
- An unmet request names a need that has cover to lose, a skill that its crews could call for, or a shortage of vehicles.
- If it names needs or skills, nothing else is in its way, even if it's marked "not certain". Were those needs left uncovered, and all its seats for those skills filled from elsewhere, it could be met along with the requests met above it. Loans ranked below it might have to go.
- A shortage gives the right counts of vehicles wanted and suitable, and there are fewer suitable ones than this request and the loans above it add up to. If the refusal has neither warning, too few suitable ones are left after those loans.

**Proved.** The checks let through no draft that breaks those rules, as src/promises.stet states them, and `plan` returns no draft that hasn't passed them. Three rules would take a search to check, so the planner supplies evidence, which is proved to be enough. They are a basic need's Before (src/checks/baseline.stet), the crews of a brigade that gave nothing up (src/checks/bystanders.stet), and what's in a request's way (src/checks/refusals.stet).

It's also proved that each row's `unknown_kinds` has exactly the kinds that its need names and no vehicle has. Their order, that none is repeated, and the warnings printed from them are only tested.

**What the proofs leave out:**
- The search. It's only tested that `plan` doesn't panic, meets the requests that it can, blames no more than it has to, and is right to call a refusal or a gap certain. A planner that refused every request could pass the checks.
- A further need's Before. The checks trust that figure, so if it were too low, a loan could take real cover and the draft would show an existing gap.
- The lines "leaves exposed" and "needed by", and an uncrewed vehicle's missing skills.
- Reading the input and printing the draft. The proofs know each vehicle and person by their exact name, so someone who is accepted under two spellings counts as two people, and can get two seats.

**Only tested:**
- Against a model that tries every deployment of 1,000 tiny groups, with and without further needs: that each Before is right, that no request is refused needlessly or for one that's ranked below it, that a refusal names no more than it has to, and the last by priority of needs that would do, that a shortage couldn't be avoided by giving earlier requests other vehicles, that gaps are as few as they can be, and that so are moves, but for those that own drivers take. The same holds on 100 groups that are short of drivers.
- Against the same model, on 400 groups of about ten brigades in separate valleys, asked for 5, 2 and 1 vehicles: that a certain refusal is right, and that at the default effort none names more than it has to, though at least 20 aren't certain. At low effort some do name more, and each of those is marked. The model is too slow for ten brigades that can all reach each other.
- Against the model, on 1,000 tiny groups, 25 of ten connected brigades and some 1,300 with further needs: the needs that each team leaves exposed, and those that each vehicle is needed by. On the same groups, the report prints each of those, each uncrewed vehicle's skills, each team that lacks an own driver, each gap and each refusal's needs and skills, in its place, and counts each town that's short once. On those with further needs, it warns of just the unknown kinds, in order.
- Against the model, on those groups and 500 whose needs share crews: that holding back the teams that list a need covers it from home, at no other need's cost unless it was judged alone, even at no effort.
- On 16 groups of 60 small brigades, with their stations in three orders: that each draft takes under 10 seconds at no effort, and that the order changes no Before.
- Against the model, on 3,000 tiny groups and 2,000 with further needs at no effort, and 300 in separate valleys at three efforts: that every gap that could be narrowed has a warning.
- Against the model, on 1,000 tiny groups, 25 of ten connected brigades and 1,000 whose licences are scarce: that each brigade makes the most crews that the loans and moves allow, and of those the smallest, and that an uncrewed vehicle lacks just the skills that it lists, with the other crews as they're printed.
- Against the model, on 300 groups whose brigades have to choose among kinds: each further need's Before. On 1,300 groups with further needs: that no brigade could make more crews, or smaller, except at a cost to a need or to another brigade.
- Against the model, on 1,500 groups that are short of drivers, with and without further needs: that the teams get own drivers in turn, unless no crews and moves could keep the cover, and with the fewest moves. On 100 groups of ten connected brigades with no towns: that they get them in turn at no effort.
- On 1,150 groups at low effort, against the draft as it stands before own drivers are seated: that no request is refused or sent another vehicle for want of one, and no need is left short, or shorter.
- On 300 groups of ten connected brigades with eight requests, at low effort: that no request is refused while a harder one below it is met. On 600: that more effort narrows a gap that has no warning only at the cost of a request or an earlier town.
- On names with spaces drawn at random, and on every letter that has a case: that two which differ only in spaces or capitals are refused.
- By examples: the rest of reading and validating the input, the rest of the report, the command, and using the library from another project.

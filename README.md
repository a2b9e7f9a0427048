# Lending Tankers, Keeping Cover
Before a bad fire weekend, the officer in charge of a group of volunteer fire brigades is asked to lend trucks to other districts. This library and its small command work out what he can send while his own towns stay covered. They build complete teams for the requests in order of rank, move the remaining trucks to where they're needed, and say what stands in the way of each request that can't be met. The result is a draft for the officer to approve.

## Making a draft
Build the command in this folder, and give it a group and its requests:

    stet build src/tankers/main.stet -o tmp/tankers
    tmp/tankers examples/weekend.json

It prints this draft:

    DRAFT DEPLOYMENT, for the group officer's approval
    1 of 3 requests met, 1 move, 1 town short of cover

    Loans
      Grampians
        Wattle Heavy
          crew: Gus (leader), Hana (driver), Ian (driver), Jo
          without the moves, leaves exposed: Wattle Flat

    Unmet requests
      Otways
        would leave short of cover: Mallee Bend
      Gippsland
        missing skill: chainsaw
        would leave short of cover: Mallee Bend

    Moves, to make before the teams leave
      Ironbark 1 to Wattle Flat
        crew: Dee (leader), Eli (driver), Fay
        needed by: Wattle Flat

    At home
      Ironbark 2
        crew: Ava (leader), Ben (driver), Cam
        needed by: Ironbark
      Mallee Light
        crew: Lou (leader), Mia (driver), Ned
        needed by: Mallee Bend

    Without a crew
      Stony Creek 1
        missing skill: driver

    Cover, in crewed vehicles within reach
      Town         Required  Before  After
      Ironbark            1       2      1
      Wattle Flat         1       1      1
      Mallee Bend         1       1      1
      Stony Creek         1       0      0  EXISTING GAP

Add `--json` to get the same draft in a form that another program can read, or give `-` in place of the file to read standard input. The command exits with 0 when it prints a draft, even one with gaps or unmet requests. It exits with 1 for a mistake in the input, with 2 for a bad option or an unreadable file, and with 3 if output was lost. A closed pipe ends it with SIGPIPE.

## Reading the draft
### Cover
Start with the table at the end. A **need** is a number of crewed vehicles that a town must have within so many minutes, and its **cover** is the number that it has. Every town has a basic need, which any kind of vehicle meets. It may have further needs too, such as one for a tanker, and each of those gets its own row with a label like "Ash (tanker)". A crewed vehicle counts for every need whose kinds and time it fits.

When needs compete, some truck for every town comes before the right truck for one. So all the basic needs have priority, in the towns' order, and then the further needs, by town and as listed.

- **Required** is what the need asks for.
- **Before** is the most that it can get with nothing lent or moved, while each need ahead of it keeps its floor. A need's **floor** is the lesser of its Required and its Before.
- **After** is what it has under the draft, which is never below its floor.

A need that's still short is marked **EXISTING GAP**. Stony Creek has one, because its only driver isn't rested. The draft narrows a gap by moving vehicles if it can, but requests come first, and a gap doesn't stop a loan that leaves it no wider.

### Requests and vehicles
- **Loans** has the requests that are met. A request gets all of its vehicles or none, so to allow a part, enter it as several requests. A **team** is one lent vehicle and its crew, who may come from several brigades.
- **Unmet requests** names the skills that are missing and the needs that would be left short. The request could be met if those seats were filled from elsewhere and those needs went without. The skill for an ordinary seat is "firefighter". If there would be too few suitable vehicles even then, the draft says that instead.
- **Moves** has the vehicles that go to stand at another station, and **At home** has those that stay at their own. Both are crewed by their own brigades. A vehicle is **needed by** each need that it counts for and that has no cover to spare.
- **Without a crew** has the remaining vehicles, each with the skills that it would take to get it on the road.

### What a team leaves exposed
A team **leaves exposed** a need that can't spare it, and that would be below its floor if the moves were struck out. In the example, Wattle Heavy can go only because Ironbark 1 moves to Wattle Flat.

To find these, the teams are taken to leave in order of rank, and then as their vehicles are listed. Each team that the need can't spare is held back, and lists it. The need can spare a team if the brigades within its reach could still give it its floor from home, while every other need keeps what it has with the moves struck out, up to its own floor. Other brigades' vehicles stay as drafted, so one that's lent from beyond the need's reach is away throughout. If the needs can't all be kept so even before any team leaves, this one is **judged alone**, as if the others didn't matter.

**Striking out the moves can leave a need short although no team lists it.** Suppose that Ash needs a tanker and a pumper, and has one of each but only one crew. Cove's pumper is near enough to count, and is lent. So Ash crews its own pumper, and a tanker moves in from Birch. The team doesn't list the need for a tanker, since Ash could meet that need if it were the only one. Yet without the move, Ash has no crewed tanker. Read a move's "needed by" line before you strike it out.

### Own drivers
A lent vehicle goes with a driver from its own brigade, if one is rested, holds its licence and may leave the group. Other seats change hands to allow it, and a vehicle at home may lose its crew or be moved. But that never changes which requests are met or which vehicles go, and never leaves a need short, or shorter. If the teams can't all have an own driver, they're taken in order of rank, and then as their vehicles are listed. A team with none, for whatever reason, has the line **no driver from its own brigade**.

### Warnings
A need may name a kind that no vehicle in the group has, since that vehicle may be under repair. But the kind may be misspelled, so a line like this follows the count of requests met:

    WARNING: no vehicle is of kind "pumpers", named by: Ash (pumper), Birch (pumper)

There's one for each such kind, in the order that the cover table's needs first name them, even if a need is for no vehicles. A request's kinds get no warning.

## Writing the input
The input is one JSON object, as in examples/weekend.json. Its numbers are whole, and a field with a default in brackets may be left out.

| Part | Fields |
|-|-|
| `rules` | `min_rest_hours` for any crew, `max_move_minutes` for a vehicle to move to another station, and `max_muster_minutes` for a volunteer to join another brigade's loan |
| `stations` | `name`, and `minutes_to` other stations (none) |
| `towns` | `name`, the crewed `vehicles` that it needs `within_minutes`, `minutes_from` each station, and what it `also_needs` (none) |
| `also_needs` | `name`, the crewed `vehicles` that it calls for `within_minutes`, and their `kinds` (any) |
| `vehicles` | `name`, `station`, its full `crew`, `kind` ("tanker"), the skill that's its `licence` ("driver"), `stays_in_group` (false) |
| `volunteers` | `name`, `station`, `rest_hours` by the start, `skills` (none), of which "leader" lets them lead, `stays_in_group` (false). List only trained firefighters who are available |
| `requests` | `name`, `rank`, where 1 is first, how many `vehicles`, and their `kinds` (any). For each vehicle: `min_crew` (2), `drivers` (2), and a skill for each of its `specialists` (none) |

A town's own `vehicles` and `within_minutes` are its basic need. Its further needs go in `also_needs`, and use the same travel times. This town needs something within 10 minutes, a tanker within 15, and two vehicles within 25:

    {"name": "Ash", "vehicles": 1, "within_minutes": 10, "minutes_from": {"Ash": 5, "Birch": 22},
     "also_needs": [{"name": "tanker", "vehicles": 1, "within_minutes": 15, "kinds": ["tanker"]},
                    {"name": "backup", "vehicles": 2, "within_minutes": 25}]}

Two names or labels are refused as one that's listed twice if they differ only in case, spaces, invisible characters, or the kind of apostrophe or dash. So are two such spellings of a skill or a kind. That makes AnnLee the same as Ann Lee, and O'Brien the same as O’Brien. I, i and the Turkish ı and İ are one letter. Every name prints as it's written.

**Names that differ in any other way are two people,** such as J. Smith and J Smith, René and Rene, or OBrien and O'Brien. Someone who is listed under two such spellings can be given two seats.

## Effort and time
Each search stops after `--effort` dead ends, which is 2,000 by default. The draft has three marks for what that can leave in doubt:
- A refusal is **not certain** if the request was neither met nor ruled out. That's common where crews are scarce, though more effort seldom meets such a request.
- A refusal **may be overstated** if it stands, but might name a need, a skill or a shortage that isn't in the way.
- A gap's row ends **more effort might narrow it** if a search gave up on narrowing it. Any other gap can only be narrowed by giving up a request that's met, taking a need below its floor, or widening the gap of a need ahead of it.

**More effort might also change things that the draft doesn't mark,** even beyond the default. It might save a move or free an own driver. It might also shorten a "leaves exposed" line, since a team lists a need whenever the search to spare it stops.

On made-up groups that were asked for more than they had, 20 brigades took a few seconds, and 40 took 10 to 40 seconds, with further needs at the slow end. For 100 brigades with 70 requests, use `--effort 0` and allow a minute or two, or twice that with further needs. At the default, such a group took over eight minutes.

**`--effort` doesn't limit all of the work.** Each need's Before, and the last choice of which vehicles each brigade crews, are always exact. They usually take a fraction of a second, but grow steeply where a station has many different vehicles and crews for only some, or where many brigades each have to choose among kinds. Twenty brigades with two crews each for eight needed kinds took up to 35 seconds, and an unlucky group could take far longer.

## Using the library
Add it to a Stet project with `stet add DIR local/tankers`, where DIR is this folder.

    import local/tankers { Group }

    pub fn needs_with_gaps(source: Str) -> List<Text> {
      draft = tankers.plan(Group.from_json(source))
      draft.cover.filter(cover => cover.status is :gap).map(cover => "{cover.label()}")
    }

tankers.stet lists all that the library offers. You can also build a `Group` directly, from the types in src/group.stet. src/draft.stet describes the result, which is what `--json` prints, and `tankers.report(draft)` formats it as text.

A row of cover has its `town`, and a further need's name in `need`, which `--json` leaves out of a basic row. The warnings come from each row's `unknown_kinds`, which are as the need lists them and without repeats. A refusal's `towns`, and a vehicle's `exposes` and `needed_by`, hold needs' labels. The draft's marks come from `is_certain`, `is_obstacle_certain`, `is_gap_certain` and `lacks_own_driver`.

## What's proved, and what's only tested
### Checked on every call, by checks that are proved
The search itself isn't proved. Instead, the planner checks each draft, at any effort, and panics rather than return one that breaks a rule below. It's proved that the checks let no such draft through, and that `plan` returns none that hasn't passed them. src/promises.stet states the rules exactly.
- Each need keeps its required cover, or the Before that its row shows if that's less. Only vehicles of the right kind, within the need's own time, count.
- Every gap is reported, and only a gap is marked "more effort might narrow it".
- A basic need's Before is the most that it can get with nothing lent or moved.
- No vehicle or volunteer has two assignments. The checks know each by their exact name.
- Every team, and every vehicle counted as cover, has its full count of rested crew, with a qualified leader and drivers, and any specialists that were asked for. Nothing that has to stay in the group is lent.
- No vehicle is moved, and no volunteer joins a team, from further away than the rules allow.
- Every move is one that some need depends on. If that vehicle alone stayed home, the need would be short, or shorter.
- A brigade that lends no vehicle and no person, and has no vehicle moved, keeps as many crews as it could make before, unless a need for certain kinds can't spare one of its vehicles.
- A vehicle is marked as lacking an own driver exactly when it's lent and none of its drivers is from its brigade.
- Each request is listed once, as met or as unmet, and each list is in order of rank. A met request gets all of its vehicles, and an unmet one gets none.
- No request is refused while enough teams that would do for it, crewed as they are, go to requests ranked below it.
- An unmet request names a need that has cover to lose, a skill that its crews could call for, or a shortage of vehicles.
- If a refusal names needs or skills, nothing else is in the way, even if it's marked "not certain". Were those needs left uncovered, and all the seats for those skills filled from elsewhere, the request could be met along with those met above it. Loans ranked below it might have to go.
- A shortage gives the right counts of vehicles wanted and suitable, and there are fewer suitable ones than this request and the loans above it add up to. If the refusal has neither mark, too few suitable ones are left after those loans.

### Proved outright
Each row's `unknown_kinds` has exactly the kinds that its need names and no vehicle has.

### Only tested
A planner that refused every request could pass the checks, so these rules rest on tests. Most are compared with a slow model that tries every deployment, which it can only do for small groups.
- `plan` doesn't panic.
- A request is met if it can be, along with those above it, unless its refusal is marked "not certain".
- A refusal with neither mark names no more than it has to. If one of several needs would do, it names the last by priority.
- A further need's Before is right. The checks trust that figure, so if it were too low, a loan could take real cover and the draft would show an existing gap.
- A gap with no mark can't be narrowed, except at the cost of a request or another need.
- Unless a search stops, the teams get own drivers in turn, and there are as few moves as the loans, the cover and those drivers allow. Own drivers change no loan and leave no need short, or shorter.
- Each brigade makes the most crews that the loans, the moves and the needs allow, and of those the smallest.
- The lines "leaves exposed" and "needed by" are right, and so are an uncrewed vehicle's missing skills.
- Mistakes in the input are refused, including a name that's listed twice.
- The printed draft says what the planner found, and its warnings are in order and without repeats.
- The command exits as described, and the library works from another project.

# Lending Tankers, Keeping Cover
A library, with a small command, for a fire brigade group officer who is asked to lend trucks. It builds complete teams for the requests in order of rank, moves the remaining trucks so that the home towns keep their cover, crews as many of those at home as it can, and says what stands behind each request that it can't meet. The result is a draft for the officer to approve.

    stet build src/tankers/main.stet -o tmp/tankers
    tmp/tankers examples/weekend.json          # prints examples/weekend.txt
    tmp/tankers examples/weekend.json --json   # the same draft, for another program

Part of that draft:

    Loans
      Grampians
        Wattle Heavy
          crew: Gus (leader), Hana (driver), Ian (driver), Jo
          without the moves, leaves exposed: Wattle Flat

    Unmet requests
      Otways
        would leave short of cover: Mallee Bend
      Gippsland
        missing skill: chainsaw
        would leave short of cover: Mallee Bend

    Moves, to make before the teams leave
      Ironbark 1 to Wattle Flat

It exits with 0 when it prints a draft, even one with gaps or unmet requests, 1 for a mistake in the input, 2 for a bad option or an unreadable file, and 3 if output was lost. A closed pipe ends it with SIGPIPE.

## The input
One JSON object, as in examples/weekend.json. Numbers are whole, and a field with a default in brackets may be left out.

| Part | Fields |
|-|-|
| `rules` | `min_rest_hours` for any crew, `max_move_minutes` for a vehicle to move to another station, and `max_muster_minutes` for a volunteer to join another brigade's loan |
| `stations` | `name`, and `minutes_to` other stations (none) |
| `towns` | `name`, the crewed `vehicles` that it needs `within_minutes`, and `minutes_from` each station |
| `vehicles` | `name`, `station`, its full `crew`, `kind` ("tanker"), the skill that's its `licence` ("driver"), `stays_in_group` (false) |
| `volunteers` | `name`, `station`, `rest_hours` by the start, `skills` (none), of which "leader" lets them lead, `stays_in_group` (false). List only trained firefighters who are available |
| `requests` | `name`, `rank`, where 1 is first, how many `vehicles`, and their `kinds` (any). For each vehicle: `min_crew` (2), `drivers` (2), and a skill for each of its `specialists` (none) |

Two names that differ only in case, spacing, invisible characters, or the kind of apostrophe or dash, such as O'Brien and O’Brien, are refused as one that's listed twice. So are two such spellings of a skill or a kind. NOTES.md lists the characters. Names that differ otherwise, such as OBrien and O'Brien, are two people. Every name prints as it's written.

## The library
Add it to a Stet project with `stet add DIR local/tankers`, where DIR is this folder. tankers.stet lists all that it offers. You can build a `Group` directly, from the types in src/group.stet. src/draft.stet describes the result, and `tankers.report(draft)` formats it.

    import local/tankers { Group }

    pub fn needs_with_gaps(source: Str) -> List<Text> {
      draft = tankers.plan(Group.from_json(source))
      draft.cover.filter(cover => cover.status is :gap).map(cover => "{cover.label()}")
    }

## How hard it searches
Each search stops after `--effort` dead ends (2,000). If that leaves a request neither met nor ruled out, the draft marks it **not certain**. If the refusal stands but might name a town, a skill or a shortage that isn't in the way, it's marked **may be overstated**. If it gives up on narrowing a town's gap, that row ends **more effort might narrow it**, and the town's `is_gap_certain` is false. Any other gap can only be narrowed by giving up a request that's met, taking a town below the cover that it has to keep, or widening the gap of a town listed earlier. A search that stops can also leave more moves than the best plan would, and the draft doesn't mark that. The rules below hold at any effort.

On made-up groups that were asked for more than they had, 20 brigades took 1 to 3 seconds, and 40 took about 10. A hundred took over 100 seconds, so lower the effort there. With up to 20 brigades, from 5% to 40% of refusals weren't certain, most where crews were scarce, though 15 times the effort met only one more request in 100 such groups. In 300 groups of 12 brigades, about one refusal in six was marked as perhaps overstated, and 20 times the effort changed which requests were met in two groups, and narrowed a gap in one.

## What's checked, proved and tested
**Checked on every call,** at any effort. The planner panics rather than return a draft that breaks one of these:
- Each town keeps its required cover, or if it was already short, the cover that it had. Every gap is reported, and only a town with a gap is marked as in doubt.
- The cover that a town had is the most that it can get from brigades that crew their own vehicles at their own stations.
- A brigade that lends no vehicle and no person, and has no vehicle moved, keeps as many crews as it could make before.
- No vehicle or volunteer has two assignments.
- Every team, and every vehicle counted as cover, has its full count of rested crew, with a qualified leader and drivers, and any specialists that were asked for. Nothing that has to stay in the group is lent.
- No vehicle is moved, and no volunteer joins a team, from further away than the rules allow.
- Every move is one that some town depends on.
- Each request is listed once, in order of rank, and nothing else is. It's met and gets all of its vehicles, or is unmet and gets none.
- No request is refused while enough teams that would do for it, crewed as they are, go to requests ranked below it.
- An unmet request names at least one town or skill, or else a shortage of vehicles. A town that's named has cover to lose, and a skill is one that its crews could call for. With just those lifted, the request could be met along with those that were met above it. That holds for a refusal that isn't certain too.
- A shortage has the right figures, and there are fewer suitable vehicles than the request and the loans above it add up to. Unless it's marked as in doubt, too few are left that suit it and aren't lent to a higher rank.

**Proved.** The checks let through no draft that breaks those rules, as src/promises.stet states them, and `plan` returns no draft that hasn't passed them. Three of the rules would take a search to check, so the planner supplies evidence, which is proved to be enough: for the cover before, a crewing that reaches it and a bound that rules out more (src/baseline.stet), for a brigade that gave nothing up, the same kind of bound (src/cover.stet), and for a refusal, the deployment that would get past it (src/refusals.stet).

The proofs start at the `Group` and stop at the `Draft`, and know each vehicle and person by their exact name. The search isn't proved, so it's only tested that `plan` finds a draft and its evidence, and doesn't panic. Nor would the checks stop a planner that refused every request and blamed too much, or that was wrong to call a refusal or a gap certain.

**Only tested:**
- Against a model that tries every deployment of 1,000 tiny groups: that no request is refused needlessly or for one that's ranked below it, that a refusal names no more than it has to, that a shortage couldn't be avoided by giving earlier requests other vehicles, and that gaps and moves are as few as they can be.
- Against the same model, on 400 groups of about ten brigades in separate valleys, asked for 5, 2 and 1 vehicles: that a certain refusal is right, and that at the default effort none names more than it has to, though at least 20 aren't certain. At low effort some do name more, and each of those is marked. The model is too slow for ten brigades that can all reach each other.
- Against the model, on 1,000 tiny groups and 25 of ten connected brigades: the towns that each team leaves exposed, and the towns that need each vehicle. On the same groups, the report prints each of those, each uncrewed vehicle's skills, each gap and each refusal's towns and skills, in its place.
- Against the model, on 3,000 tiny groups at no effort and 300 in separate valleys at three efforts: that every gap that could be narrowed has a warning.
- Against the model, on 1,000 tiny groups, 25 of ten connected brigades and 1,000 whose licences are scarce: that each brigade makes the most crews that the loans and moves allow, and of those the smallest, and that an uncrewed vehicle lacks just the skills that it lists, with the other crews as they're printed.
- On 300 groups of ten connected brigades with eight requests, at low effort: that no request is refused while a harder one below it is met. On 600: that more effort narrows a gap that has no warning only at the cost of a request or an earlier town.
- By examples: reading and validating the input, such as refusing one person who's listed twice, the rest of the report, the command, and using the library from another project.

# Lending Tankers, Keeping Cover
A library, with a small command, for a fire brigade group officer who is asked to lend trucks. It builds complete teams for the requests in order of rank, moves the remaining trucks so that the home towns keep their cover, and says what stands behind each request that it can't meet. The result is a draft for the officer to approve.

    stet build
    tmp/main examples/weekend.json          # prints examples/weekend.txt
    tmp/main examples/weekend.json --json   # the same draft, for another program

Part of that draft:

    Loans
      Grampians
        Wattle Heavy
          crew: Gus (leader), Hana (driver), Ian (driver), Jo
          without the moves, leaves exposed: Wattle Flat

    Unmet requests
      Otways
        would leave short of cover: Mallee Bend
      Gippsland
        missing skill: chainsaw
        would leave short of cover: Mallee Bend

    Moves, to make before the teams leave
      Ironbark 1 to Wattle Flat

It exits with 0 when it prints a draft, even one with gaps or unmet requests, 1 for a mistake in the input, 2 for a bad option or an unreadable file, and 3 if output was lost.

## The input
One JSON object, as in examples/weekend.json. Numbers are whole, and a field with a default in brackets may be left out.

| Part | Fields |
|-|-|
| `rules` | `min_rest_hours` for any crew, `max_move_minutes` for a vehicle to move to another station, and `max_muster_minutes` for a volunteer to join another brigade's loan |
| `stations` | `name`, and `minutes_to` other stations (none) |
| `towns` | `name`, the crewed `vehicles` that it needs `within_minutes`, and `minutes_from` each station |
| `vehicles` | `name`, `station`, its full `crew`, `kind` ("tanker"), the skill that's its `licence` ("driver"), `stays_in_group` (false) |
| `volunteers` | `name`, `station`, `rest_hours` by the start, `skills` (none), of which "leader" lets them lead, `stays_in_group` (false). List only trained firefighters who are available |
| `requests` | `name`, `rank`, where 1 is first, how many `vehicles`, and their `kinds` (any). For each vehicle: `min_crew` (2), `drivers` (2), and a skill for each of its `specialists` (none) |

## The library
src/group.stet has the input's types, which you can also build directly, and src/draft.stet has the result's. `report.text(draft)` formats it. From a module in src/:

    import ./group { Group }
    import ./planner

    pub fn towns_with_gaps(source: Str) -> List<Text> {
      draft = planner.plan(Group.from_json(source))
      draft.cover.filter(cover => cover.status is :gap).map(cover => "{cover.town}")
    }

## How hard it searches
Each search stops after `--effort` dead ends (2,000). If that leaves a request neither met nor ruled out, the draft marks it **not certain**. A search that stops can also leave more moves or a wider gap than the best plan would, or blame more than it has to. The rules below hold at any effort.

On made-up groups that were asked for more than they had, 20 brigades took 1 to 3 seconds, and 40 took about 10. A hundred took over 100 seconds, so lower the effort there. With up to 20 brigades, from 5% to 40% of refusals weren't certain, most where crews were scarce, though 15 times the effort met only one more request in 100 such groups.

## What's checked, proved and tested
**Checked on every call.** The planner panics rather than return a draft that breaks one of these:
- Each town keeps its required cover, or if it was already short, the cover that it was counted as having. Every gap is reported.
- No vehicle or volunteer has two assignments.
- Every team, and every vehicle counted as cover, has its full count of rested crew, with a qualified leader and drivers, and any specialists that were asked for. Nothing that has to stay in the group is lent.
- Each request gets all of its vehicles, or gets none and is listed as unmet.

**Proved.** The check accepts exactly the drafts that keep those rules, as src/promises.stet states them, and `plan` returns no others. The search itself isn't proved.

**Only tested,** against a model that tries every deployment of 1,000 small groups: counting the cover that a town had before, the travel limits on moves and musters, that rank is respected and no request is refused needlessly, that the towns and skills named are the real obstacle, and that gaps and moves are as few as they can be. Reading the input, the towns listed beside each vehicle and the printed report are tested by examples.

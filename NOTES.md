# Notes
README.md explains the terms that are used here, such as need, Before and floor.

## Rules that must always hold
1. No draft takes any need below its floor. Only a fully crewed vehicle of the right kind, within that need's own time, counts.
2. Every need that's short is reported.
3. No vehicle and no volunteer has two assignments.
4. Every team has its full count of rested crew, including its drivers and a leader.
5. Every request is either met in full, or gets nothing and is told what stood in the way.
6. No request is refused while enough teams that would do for it are sent to lower ranks. Nor does it lose out to a lower rank in any other way, unless the draft says that its refusal isn't certain.
7. No vehicle is moved, and no volunteer joins a team, from beyond the travel limits.
8. The needs and skills that a refusal names are all that stands in its way, even if it isn't certain. It names no more than it has to, unless the draft says that more effort might change it.
9. A gap that's shown without a warning can't be narrowed, at any effort, except at the cost of a request that's met or of another need. That is, no deployment gives the need more while meeting the same requests, keeping rule 1, and leaving the gaps of the needs ahead of it no wider.
10. A brigade that lends no vehicle and no person, and has no vehicle moved, keeps as many crews as it had before the draft, unless a need would then be short, or shorter.
11. Finding people for just the skills listed gets an uncrewed vehicle on the road, with no other crew changed.
12. Every move is one that some need depends on. At any effort, no draft moves a vehicle that could stay home, with the same crew, and leave no need short or shorter.
13. A lent team is marked exactly when none of its drivers is from its vehicle's brigade. No other vehicle is marked.
14. No request is refused, or sent another vehicle, for want of an own driver.
15. No two accepted names of one sort differ only in spaces or capitals.
16. A draft warns of exactly the kinds that a need names and no vehicle has.
17. Holding back the teams that list a need covers it from home, at no other need's cost unless it was judged alone.

## Other rules
These are the ones that neither SPEC.md nor README.md gives.

### The input
- Input is refused if it has an unknown field, or names an unknown station.
- When names, labels, skills or kinds are compared for twins, the apostrophes U+0027, U+2018, U+2019 and U+02BC are one character, and so are the dashes U+002D, U+2010 to U+2015, and U+2212. The dot on an i makes no difference even if it's typed as an accent (U+0307).
- Limits are inclusive: exactly the minimum rest is rested, and exactly the time allowed is within reach.
- A journey that isn't listed can't be made, and journeys aren't joined up. A time between two stations holds both ways, unless each way has its own.

### Requests and teams
- A draft is for one period, such as a weekend. Everything in it happens at once, so nothing is lent twice in turn.
- Requests of equal rank are taken in the order listed. One that can't be met doesn't hold up those below it.
- One person fills one role. The leader, each driver and each specialist are different people, and a vehicle suits a request only if it has a seat for each of them.
- Each team has its own leader, and a request for several vehicles needs no strike team leader besides.
- An own driver has to take a driver's seat, and one is enough for a team. Each team in its turn gets one if every team can still be filled, with those before it keeping theirs, and if some crews and moves would leave no need short, or shorter. That's worth any number of moves.

### Moves and the crews that stay
- After the loans, gaps are narrowed by moves, in order of priority. Then the plan with the fewest moves is chosen, which settles the vehicles that are lent. Own drivers come next, with as few extra moves as they take.
- A vehicle or a volunteer that stays in the group may still be moved, and a station holds any number of vehicles.
- A vehicle that stays has a leader and one driver among its full crew.
- Cover beyond what a need requires comes last. Given the lent teams and the moves, each brigade crews as many of its remaining vehicles as its remaining people can, with every moved vehicle among them. Where the count ties, it prefers smaller crews. It does neither by leaving a need short, or shorter, so it may crew one tanker in place of two light units. A move that an extra crew makes needless is called off.
- The same input always gives the same draft. So long as it does, either of two brigades may be the one that gives up a crew to take out the tanker that a need calls for.

### What the draft says
- A team that takes no vehicle and no person from the brigades within a need's reach never lists it as exposed, even if a search stops.
- Refusals, "leaves exposed" and "needed by" give needs in the cover table's order. There, a town's further needs follow its own row, as listed.
- The headline counts a town as short once if any of its needs has a gap.
- No skill could be dropped from an uncrewed vehicle's list, whose order is leader, licence, firefighter. The other seats are for its brigade's rested volunteers who have no assignment. Each vehicle is judged by itself, so two may count on the same volunteer.

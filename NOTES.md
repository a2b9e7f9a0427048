# Notes

## Rules that must always hold
A need is a town's basic need, or one of its further needs.

1. No draft takes any need below what it requires, or below its Before if that's less. Only a fully crewed vehicle of the right kind, within that need's own time, counts.
2. Every need that's short is reported.
3. No vehicle and no volunteer has two assignments.
4. Every team has its full count of rested crew, including its drivers and a leader.
5. Every request is either met in full, or gets nothing and is told what stood in the way.
6. No request is refused while enough teams that would do for it are sent to lower ranks. Nor does it lose out to a lower rank in any other way, unless the draft says that its refusal isn't certain.
7. No vehicle is moved, and no volunteer joins a team, from beyond the travel limits.
8. The needs and skills that a refusal names are all that stands in its way, even if it isn't certain. It names no more than it has to, unless the draft says that more effort might change it.
9. A gap that's shown without a warning can't be narrowed, at any effort, except at the cost of a request that's met or of another need. That is, no deployment gives the need more while meeting the same requests, keeping rule 1, and leaving the gaps of the needs ahead of it no wider.
10. A brigade that lends no vehicle and no person, and has no vehicle moved, keeps as many crews as it had before the draft, unless a need would then be short, or shorter.
11. Finding people for just the skills listed gets an uncrewed vehicle on the road, with no other crew changed.
12. Every move is one that some need depends on. At any effort, no draft moves a vehicle that could stay home, with the same crew, and leave no need short or shorter.
13. A lent team is marked exactly when none of its drivers is from its vehicle's brigade. No other vehicle is marked.
14. No request is refused, or sent another vehicle, for want of an own driver.
15. No two accepted names of one sort differ only in spaces or capitals.
16. A draft warns of exactly the kinds that a need names and no vehicle has.
17. Holding back the teams that list a need covers it from home, at no other need's cost unless it was judged alone.

## Other rules
### Decided by the owner
- **Which need comes first?** Some truck for every town comes before the right truck for one. So priority goes to all the basic needs, in the towns' order, and then to the further needs, by town and as listed.
- **May a need that's already short lose more?** No. It keeps at least the cover that it had. Its gap doesn't stop loans that leave it no worse off, and requests come before closing gaps.
- **Is part of a request worth sending?** No. A request gets all of its vehicles or none. To allow a part, enter it as several requests.
- **May one person fill two roles?** No. The leader, each driver and each specialist are different people, so a leader with a chainsaw ticket doesn't count as the team's chainsaw operator.
- **Does a request for several vehicles need a strike team leader too?** No. A team is one vehicle and its crew, and each has its own leader.
- **May brigades mix?** Only in a team that's lent. A vehicle that covers the home towns is crewed by its own brigade, who go with it if it's moved.
- **If a need could spare either of two teams but not both, which of them exposes it?** The one for the lower rank.
- **Is a quick draft better than the best one?** Yes. Each search stops at a limit, so now and then a request that could be met is refused, or an existing gap is left wider than it has to be. The draft marks both. A gap is marked only if a search gave up on narrowing it.
- **Does cover beyond what a need requires matter?** Yes, but it comes last. Given the lent teams as drafted, and the moves, each brigade crews as many of its remaining vehicles as its remaining people can, with every moved vehicle among them. Where the count ties, it prefers smaller crews. It does neither by leaving a need short, or shorter, so it may crew one tanker in place of two light units. This changes neither which requests are met, nor which vehicles are lent.
- **Should a move be called off if a brigade's extra crew makes it needless?** Yes.
- **If either of two brigades could give up a crew to take out the tanker that a need calls for, which one does?** Either will do, so long as the same input always gives the same draft.
- **Who drives a lent vehicle?** One of its driver's seats goes to an own driver, who is from its brigade, is rested, holds its licence and may leave the group. Riding in another seat doesn't count. The other seats may change hands to allow it, and a vehicle at home may lose its crew.
- **What if the lent teams can't all have an own driver?** They're taken in order of rank, and then as their vehicles are listed. Each gets one if every lent team can still be filled, with those before it keeping theirs. A team with none, for whatever reason, is marked "no driver from its own brigade".
- **Should a truck go without its own driver if a town's cover depends on that driver?** Yes, a town's cover outranks an own driver. The truck goes without, and is marked, if no other crews or moves would keep every need from being short, or shorter.
- **How many moves are own drivers worth?** Any number.
- **Should the draft say when more effort might save a move or free an own driver?** It needn't. README.md says that it might.
- **How long may 100 brigades with 70 requests take?** A minute or two at `--effort 0` will do.
- **Are two names that only look alike the same person?** Only if they differ in no more than case, spaces, invisible characters, or the kind of apostrophe or dash. Spaces don't count at all, so "AnnLee" is "Ann Lee". I, i, ı (U+0131) and İ (U+0130) are one letter, even if the dot is typed as an accent (U+0307). The apostrophes U+0027, U+2018, U+2019 and U+02BC count as one character, and so do the dashes U+002D, U+2010 to U+2015, and U+2212.

### The rest
- A draft is for one period, such as a weekend. Everything in it happens at once, so nothing is lent twice in turn, and moves are made before the teams leave.
- Requests of equal rank are taken in the order listed. One that can't be met doesn't hold up those below it.
- A crewed vehicle counts for every need whose kinds and time it fits.
- Taking the needs by priority, a need's Before is the most that it can get with nothing lent or moved, while each need ahead of it keeps the lesser of its Required and its Before. It's exact at any effort. For a basic need, that's what it has when every brigade crews as many of its own vehicles as it can.
- A vehicle that stays needs its full crew too, with a leader and one driver.
- After the loans, gaps are narrowed by moves, in order of priority. Then the plan with the fewest moves is chosen, which settles the vehicles that are lent. Own drivers come next, with as few extra moves as they take. A station holds any number of vehicles.
- A search for other crews or moves that would free an own driver stops at the same limit as the rest. The team is then marked like any other that has none.
- When a need's exposure is judged, a lent vehicle from beyond its reach is away throughout, even before its team's turn to leave.
- A team that takes no vehicle and no person from the brigades within a need's reach never lists it as exposed, even if a search stops.
- A vehicle is needed by each need that it counts for and that has no cover to spare.
- Refusals, "leaves exposed" and "needed by" give needs by their labels, in the cover table's order. There, a town's further needs follow its own row, as listed. The headline counts a town as short once if any of its needs has a gap.
- An uncrewed vehicle lists skills such that, if their seats were filled from elsewhere, its brigade's rested volunteers who have no assignment could fill the others. No skill could be dropped from the list, and the order is leader, licence, firefighter. Each vehicle is judged by itself, so two may count on the same volunteer.
- A vehicle suits a request only if its crew has a seat for the leader, each driver and each specialist.
- Limits are inclusive: exactly the minimum rest is rested, and exactly the time allowed is within reach.
- A journey that isn't listed can't be made, and journeys aren't joined up. A time between two stations holds both ways, unless each way has its own.
- An unmet request names skills and needs such that it could be met if those seats were filled from elsewhere and those needs went without cover. An ordinary seat's skill is "firefighter". If one of several needs would do, it names the last by priority. If there are too few suitable vehicles even then, it says that instead.
- Input is refused if it has an unknown field or station, two records of a kind whose names differ only in case, spaces, invisible characters or the kind of apostrophe or dash, or a skill or a vehicle kind that's spelled in two such ways. Two needs are twins if their labels differ only so. A need may ask for a kind that no vehicle has, or for no vehicles.

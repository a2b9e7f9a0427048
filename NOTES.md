# Notes

## Open questions for the owner
SPEC.md is silent on these, so each has an answer for now.
- **May a town that's already short lose more?** No. It keeps at least the cover that it had. Its gap doesn't stop loans that leave it no worse off, and requests come before closing gaps.
- **Is part of a request worth sending?** No. A request gets all of its vehicles or none. To allow a part, enter it as several requests.
- **May one person fill two roles?** No. The leader, each driver and each specialist are different people, so a leader with a chainsaw ticket doesn't count as the team's chainsaw operator.
- **Does a request for several vehicles need a strike team leader too?** No. A team is one vehicle and its crew, and each has its own leader.
- **May brigades mix?** Only in a team that's lent. A vehicle that covers the home towns is crewed by its own brigade, who go with it if it's moved.

## Rules that must always hold
1. No loan or move takes a town below its required cover, or makes an existing gap worse. Only a fully crewed vehicle within reach counts as cover.
2. Every gap in cover is reported.
3. No vehicle and no volunteer has two assignments.
4. Every team has its full count of rested crew, including its drivers and a leader.
5. Every request is either met in full, or gets nothing and is told what stood in the way.
6. A request never loses out to one that's ranked below it, unless the draft says that its refusal isn't certain.

## Other rules
- A draft is for one period, such as a weekend. Everything in it happens at once, so nothing is lent twice in turn, and moves are made before the teams leave.
- Requests of equal rank are taken in the order listed. One that can't be met doesn't hold up those below it.
- A town's cover before the draft is what it has when every brigade crews as many of its own vehicles as it can, at its own station.
- A vehicle that stays needs its full crew too, with a leader and one driver. Spare vehicles are crewed at home where people are left, smallest first.
- After the loans, gaps are narrowed by moves, in the order that the towns are listed. Then the plan with the fewest moves is chosen. A station holds any number of vehicles.
- A vehicle suits a request only if its crew has a seat for the leader, each driver and each specialist.
- Limits are inclusive: exactly the minimum rest is rested, and exactly the time allowed is within reach.
- A journey that isn't listed can't be made, and journeys aren't joined up. A time between two stations holds both ways, unless each way has its own.
- An unmet request names skills and towns such that it could be met if those seats were filled from elsewhere and those towns went without cover. An ordinary seat's skill is "firefighter". If one of several towns would do, it names the one listed last. If there are too few suitable vehicles even then, it says that instead.
- Input is refused if it has an unknown field or station, two records of a kind whose names differ only in case or outer spaces, or a skill or a vehicle kind that's spelled in two such ways.

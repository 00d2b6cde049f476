# Notes

## Open questions about the spec
Each has today's answer.
- Does any later quarantine send away hives that couldn't leave until an earlier one was over? Only one that they'd break by staying does. Otherwise the one that's over would be costing their bloom.
- Should hives that can't leave another yard until the quarantine is over be let off too? They aren't, since the rule names only orchards. They're taken away as soon as they can be.
- Should a way out through a contract displace hives that already stand in its orchard, if its bloom is due? It doesn't, since hives in place keep their contract.

## Rules that must always hold
1. Colonies from a quarantined yard never share a truck or a site with colonies from another yard. On a night when a yard is quarantined, no truck carries both that yard's hives and another yard's, at once or in turn.
2. No truck carries more hives than it can hold.
3. Every trip is loaded, driven and unloaded between dusk and dawn, by a truck that had time to get there.
4. No hive is in two places at once, and no hive is planned that I don't own.
5. No hive moves more often than I allow.
6. A contract is called covered only if enough hives stay for its whole window. Otherwise I'm told the shortfall and what blocked it. Each reason is true, and the reasons account for every hive.
7. No hive is brought to another yard whose quarantine is running or still to come.
8. No hive is in an orchard but for a bloom that it serves, give or take days_early and days_late, and every hive ends the season in a yard.
9. I'm warned of every dead end in travel.csv, and of no other name.
10. A replan never changes the past: every hive and truck goes on from where moves.csv leaves it.
11. In a replan, every new trip keeps every rule, and none brings together hives that a quarantine keeps apart. What's driven is fact, even if it broke a rule.
12. A plan breaks a rule (1 or 8) only by leaving hives where moves.csv put them. I'm alerted to each such breach, and to no other.
13. No new load is given to a truck on a night when it's off the road. It stands where it last unloaded, or else at its base, until dusk on the night after.
14. A season with no downtime gets the same answer with or without a downtime.csv.
15. No row of my files is silently read as part of another.
16. A quarantine that's over takes no hives from a bloom, and is only blamed for what it really barred.
17. A replan doesn't call a contract short if the hives that stayed can cover it along with that orchard's other contracts, within the limit that README.md gives.

## Other rules that a user would notice
- A bloom runs from dawn on its first day to dusk on its last. Hives may arrive the night before, and leave the night after.
- A hive is only sent out if it can also be brought back to a yard, and that trip counts as a move. It ends the season in its own yard, unless another takes fewer moves or no truck could take its whole load home when that was planned. A load isn't split, and no extra trip is made, to bring it home. Hives that a replan has to get out take another yard if that gets them out in time, or sooner when they're late.
- A drive that's too long for one night may be broken at a yard. Each leg is a move, with the usual rest between.
- When a truck has to drive for longer than the daylight lasts, or comes back from downtime far from its next load, it may have time for trips that the search fails to book together. The shortfall says so.
- Contracts that can be covered come first. The short ones then get the hives that are left, in order of priority. They get them sooner if that covers one of them after all.
- Apart from hives that a replan finds in place, no number of lesser contracts outweighs a more important one, so adding lesser ones doesn't cost it its cover. README.md gives the exceptions, which are all for a contract that can only be covered with lesser ones' help.
- A contract's hives may serve lesser ones on their way there or home, even ones that stay short. They then take those places ahead of other hives, and a contract that ranks between may lose its cover.
- A shortfall gives one reason for each hive that doesn't serve the contract. A hive with other work during the bloom is listed under the earliest such contract. Any other gets the first of these that would stop it, going alone: no road to the orchard, too early a bloom, a bloom that it has already missed part of, no truck, no road from a truck's base, the night's length, rest_nights, max_moves, a quarantine at a site, the trucks' room and time, and a quarantine on the trucks that have both. Other hives keep their trucks and nights. If none of those stops it, I'm told that the search didn't fit its trips in.
- Colonies are "from" the yard where they start the season, wherever they are when its quarantine begins.
- Quarantined colonies may leave their yard, and can fill a contract by themselves. If the law forbids moving them, list that yard with 0 hives. That's refused in a replan while moves.csv names any of them, and README.md has the way round it.
- Quarantined colonies may stand in a healthy yard while its own hives are away, and those may come back the night after they leave.
- Driving past a site isn't sharing it. A trip may follow roads through other named places, and doesn't stop there.
- A truck that carries a quarantined yard's hives may carry more of them that night, and may drive anywhere empty. It's free again the next night. Another quarantined yard counts as another yard.
- A load is marked "(quarantined)" if its hives' own yard is quarantined that night, wherever the load begins.
- A quarantine binds only on its dates, on the night before its first day and on the night after its last. With no last day, it binds for good. Hives that it keeps apart don't use one site on the same night, even hours apart.
- Hives leave a yard for an orchard as late as they can, and are collected as soon as they can, unless they can join a trip that's going anyway.
- Empty trucks may drive by day, and wait wherever they last unloaded. One that's about to go off the road isn't first driven empty to its next load. Drivers' hours, and the room in a yard, have no limit.
- A truck that's off the road counts as having no time, even if every truck is off for good. So the shortfall blames the trucks' room and time, and not trucks.csv or the night's length.
- A truck's last load before its downtime may be what leaves it near enough to a later one. Those hives are only rerouted, even if they're late, if their new trips do that too, and late ones take another yard for that. Otherwise a shortfall blames the trucks' room and time. No hives are moved just to leave a truck in a better place.
- Downtime may lie before the season, after it or before the `--from` night, and its rows are checked all the same. A downtime.csv that's there but can't be read, or has no first line, is refused, except that a link to a missing file counts as no downtime.
- Clocks are taken never to change, so a trip can end an hour after dawn on the night when they go forward, unless nights.csv has the row that README.md describes.
- No name is both a yard and an orchard. Numbers may be as large as a billion.
- A row of moves.csv that's dated on or after the `--from` night is ignored whatever it names, but it still needs a date and the right number of cells.
- A name from travel.csv that's in a row that counts is an orchard, so it gets no warning as a dead end.
- A bloom has begun if its first day is the `--from` date or earlier. It's due if its first day is at most days_early after that date.
- If hives in place could count toward either of two blooms, one that has begun comes before one that's due. One that's short anyway still gets as many as it can, if those before it keep their numbers. Hives beyond a contract's need have no contract to serve.
- Hives that would break a quarantine get the trucks before hives that would overstay. Hives that can't leave until a bloom is over count toward it.
- A way out may go through one or more contracts that still need hives, even ones that stay short. It's taken if it gets hives out in time, or sooner when they're late, and no other way does. It goes through the most important contracts that will do, and hives with no other way out have the first pick of them.
- Quarantined hives that are found with others leave in mid-bloom, even if that can't shorten the breach and costs their contract, so long as they can go before the quarantine has stopped binding. That goes hive by hive, so part of a load may leave while the rest stays.
- Hives that can't leave an orchard until then are treated like any others in place. So a later quarantine of their yard only sends them away if they'd break it by staying. Quarantines that bind with no night between them count as one.
- Healthy hives aren't taken from a site where quarantined ones are stuck. Only the quarantined ones are named in the alert.
- Quarantined hives may stay alone in another yard, unless that yard's own hives need it as their way out. No other hives are moved just to make room.
- If two yards' hives would share a site once both are quarantined, and one can leave in time, the other stays.
- Hives that leave a site on a night when a quarantine binds were there on that night, so they get an alert.
- `--csv` writes the rows that count with their names spelled as in the other files, and their hives in order, but not any columns that I've added. Its exit code and its alerts are the report's.

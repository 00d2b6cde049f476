# Notes

## Rules that must always hold
1. **Quarantines.** No trip brings a quarantined yard's hives together with another yard's, at a site or on a truck, even in turn on one night. No hive is brought to another yard whose quarantine is running or still to come. A quarantine that's over takes no hives from a bloom.
2. **Trucks.** No truck carries more hives than it can hold. Every trip is loaded, driven and unloaded between dusk and dawn, by a truck that had time to get there. A truck that's off the road gets no load, and stands where it last unloaded, or else at its base, until dusk on the night after.
3. **Hives.** No hive is in two places at once, or moves more often than I allow, and no hive is planned that I don't own.
4. **Orchards.** No hive is in an orchard but for a bloom that it serves, give or take days_early and days_late, and every hive ends the season in a yard.
5. **Coverage.** A contract is called covered only if enough hives stay for its whole window. A replan doesn't call it short if the hives that stayed can cover it along with that orchard's other contracts, within the limit that README.md gives.
6. **Shortfalls.** I'm told each shortfall and what blocked it. The reasons account for every hive, and each is true, so a quarantine is only blamed for what it really barred.
7. **The past.** A replan never changes what was driven, even if it broke a rule. Every hive and truck goes on from where moves.csv leaves it, and every new trip keeps every rule.
8. **Alerts.** A plan only has hives where rule 1 or 4 wouldn't put them if moves.csv left them there. I'm alerted to each such breach, and to no other.
9. **Input.** No row of my files is silently read as part of another. I'm warned of every dead end in travel.csv, and of no other name.

## Other rules that a user would notice

### Routes and trucks
- A bloom runs from dawn on its first day to dusk on its last. Hives may arrive the night before, and leave the night after.
- Hives leave a yard for an orchard as late as they can, and are collected as soon as they can, unless they can join a trip that's going anyway.
- A hive is only sent out if it can also be brought back to a yard, and that trip counts as a move. It ends the season in its own yard, unless another takes fewer moves or no truck could take its whole load home when that was planned. A load isn't split, and no extra trip is made, to bring it home. Hives that a replan has to get out take another yard if that gets them out in time, or sooner when they're late.
- A drive that's too long for one night may be broken at a yard. Each leg is a move, with the usual rest between.
- Empty trucks may drive by day, and wait wherever they last unloaded. One that's about to go off the road isn't first driven empty to its next load. Drivers' hours, and the room in a yard, have no limit.
- A truck's last load before its downtime may be what leaves it near enough to a later one. Those hives are only rerouted, even if they're late, if their new trips do that too, and late ones take another yard for that. No hives are moved just to leave a truck in a better place.

### Priorities and shortfalls
- When a contract is short, it and the more important ones are tried in other orders. In a season with quarantines, they're then tried with each load on a truck that's already out that night, to leave a truck for the hives that must be kept apart.
- Contracts that can be covered come first. The short ones then get the hives that are left, in order of priority. They get them sooner if that covers one of them after all.
- A contract's hives may serve lesser ones on their way there or home, even ones that stay short. They then take those places ahead of other hives, and a contract that ranks between may lose its cover.
- A shortfall gives one reason for each hive that doesn't serve the contract. A hive with other work during the bloom is listed under the earliest such contract. Any other gets the first of these that would stop it, going alone: no road to the orchard, too early a bloom, a bloom that it has already missed part of, no truck, no road from a truck's base, the night's length, rest_nights, max_moves, a quarantine at a site, the trucks' room and time, and a quarantine on the trucks that have both. Other hives keep their trucks and nights.
- Downtime is put down to the trucks' room and time, and not to trucks.csv or the night's length, even if every truck is off for good. So is a hive that can't be rerouted because a later load needs its trip.
- If nothing stops a hive, I'm told that the search didn't fit its trips in. That can happen when a truck has to drive for longer than the daylight lasts, or comes back from downtime far from its next load.

### Quarantines
- A quarantine binds only on its dates, on the night before its first day and on the night after its last. With no last day, it binds for good. Quarantines that bind with no night between them count as one.
- Hives that it keeps apart don't use one site on the same night, even hours apart. Driving past a site isn't sharing it, so a trip may follow roads through other named places, and doesn't stop there.
- Quarantined colonies may leave their yard, and can fill a contract by themselves. They may stand in a healthy yard while its own hives are away, and those may come back the night after they leave.
- A truck that carries a quarantined yard's hives may carry more of them that night, and may drive anywhere empty. It's free again the next night. Another quarantined yard counts as another yard.
- A load is marked "(quarantined)" if its hives' own yard is quarantined that night, wherever the load begins.

### Hives that a replan finds in place
- A bloom has begun if its first day is the `--from` date or earlier. It's due if its first day is at most days_early after that date.
- If hives in place could count toward either of two blooms, one that has begun comes before one that's due. One that's short anyway still gets as many as it can, if those before it keep their numbers. Hives beyond a contract's need have no contract to serve.
- Hives that would break a quarantine get the trucks before hives that would overstay. Hives that can't leave until a bloom is over count toward it.
- A way out through one or more contracts that still need hives, even ones that stay short, comes before sending any others there. It's taken if it gets hives out in time, or sooner when they're late, and no other way does. It goes through the most important contracts that will do, and hives with no other way out have the first pick of them. It never displaces hives that already stand in the orchard for a bloom that's due.
- Quarantined hives that are found with others leave in mid-bloom, even if that can't shorten the breach and costs their contract, so long as they can go before the quarantine has stopped binding. That goes hive by hive, so part of a load may leave while the rest stays.
- Hives that can't leave an orchard until their quarantine has stopped binding are treated like any others in place, so they stay for their blooms. A later quarantine only sends them away if they'd break it by staying. They still get the alert, with the night when they do leave.
- Hives that can't leave another yard until the quarantine has stopped binding are still taken away, as soon as they can be.
- Healthy hives aren't taken from a site where quarantined ones are stuck. Only the quarantined ones are named in the alert.
- Quarantined hives may stay alone in another yard, unless that yard's own hives need it as their way out. No other hives are moved just to make room.
- If two yards' hives would share a site once both are quarantined, and one can leave in time, the other stays.
- Hives that leave a site on a night when a quarantine binds were there on that night, so they get an alert.

### The files
- No name is both a yard and an orchard. Numbers may be as large as a billion.
- A row of downtime.csv is refused if it names a truck that isn't in trucks.csv, or ends before it begins. Downtime may lie before the season, after it or before the `--from` night, and its rows are checked all the same. A downtime.csv that's there but can't be read, or has no first line, is refused.
- A row of moves.csv that's dated on or after the `--from` night may name anything, but it still needs a date and the right number of cells.
- A name from travel.csv that's in a row of moves.csv that counts is an orchard, so it gets no warning as a dead end.
- `--csv` writes the rows that count with their names spelled as in the other files, and their hives in order. Its exit code and its alerts are the report's.

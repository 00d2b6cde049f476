# Notes

## Open questions about the spec
- **How long does a quarantine bind?** The spec says "never", and also gives quarantines dates. Colonies are kept apart on those dates only. A quarantine with no last day binds for good.
- **Which colonies are "from" a yard?** Those that start the season there, wherever they are when the quarantine begins. Other colonies are never parked in a yard whose quarantine is running or still to come, so none can become "from" it by visiting.
- **May quarantined colonies leave their yard?** The spec only forbids mixing, so they may, and they can fill a contract by themselves. If the law forbids moving them, list that yard with 0 hives.
- **Is driving past a site sharing it?** No. A trip may follow roads through other named places, and doesn't stop there.
- **When does a bloom window begin and end?** At dawn on its first day and dusk on its last, since bees work by day. Hives may arrive the night before, and leave the night after.

## Rules that must always hold
1. Colonies from a quarantined yard never share a truck or a site with colonies from another yard.
2. No truck carries more hives than it can hold.
3. Every trip is loaded, driven and unloaded between dusk and dawn, by a truck that had time to get there.
4. No hive is in two places at once, and no hive is planned that I don't own.
5. No hive moves more often than I allow.
6. A contract is called covered only if enough hives stay for its whole window. Otherwise I'm told the shortfall and what blocked it.

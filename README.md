# hiveplan

hiveplan is a command for beekeepers who rent hives to orchards. It reads your yards, contracts, trucks and roads, and plans each night's truck moves. It reuses hives as one bloom ends and the next begins, keeps quarantined colonies apart, and says what blocked any contract that it couldn't cover.

## Planning a season

Build the program, copy the example season, and plan it:

    stet build
    cp -r example season
    tmp/main season

That prints each night's schedule, each contract's coverage and the shortfalls. Here is some of it:

    Night of 2027-03-08, dusk 18:30 to dawn 06:30
      Flatbed  18:30-21:45  Alvarez -> Home  120 hives  Home 281-400
      Flatbed  by 23:15     Home -> Alvarez  empty      1h30 drive
      Flatbed  23:15-02:15  Alvarez -> Chen  240 hives  Home 41-280

    Contract  Orchard  Bloom                     Needs  Gets  Status    Hives
    Cherries  Chen     2027-03-12 to 2027-03-30    240   240  covered   Home 41-280
    Plums     Baker    2027-02-26 to 2027-03-14    150   120  SHORT 30  Creek 1-120

    Plums is short by 30 hives.
      Working elsewhere during this bloom: 360 on Almonds
      A quarantine bars them from the orchard, or from a site on their way: 40 of Home

Each yard's hives are numbered from 1. A night is named for its evening, and a trip's times include loading and unloading.

The exit code is 0 if every contract is covered, and 1 if some are short, as here, or there's an alert. It's 2 for a mistake in the input, and 3 if output was lost.

## Describing your own season

Edit the CSV files in `season`. Each has a first line that names its columns, and you may add columns of your own. Dates are written as 2027-03-08, and names match whatever their case. A mistake is refused with its file and line.

| File | Columns | What it says |
|-|-|-|
| yards.csv | yard, hives | The hives start here. A yard with 0 is a place to rest. |
| quarantines.csv | yard, first_day, last_day | A quarantine applies to the hives that start in the yard, wherever they are. Leave last_day empty if there's no end yet. With no quarantines, keep just the first line. |
| contracts.csv | contract, orchard, first_day, last_day, hives, priority | A lower priority number wins, and then the earlier row. No number of lesser contracts outweighs a more important one. |
| trucks.csv | truck, capacity, base, load_minutes, unload_minutes | Capacity is in hives. The base is the yard where the truck starts. |
| downtime.csv | truck, first_night, last_night | This file is optional. A truck is off the road on both nights and those between, or for good if last_night is empty. Rows may overlap. |
| travel.csv | from, to, minutes | A row serves both directions, unless the way back has its own. Rows are chained into the quickest drive. A name that's neither a yard nor an orchard is a junction. |
| nights.csv | from, dusk, dawn | Each row lasts until the next, and nothing moves before the first. [The night when the clocks go forward](#the-files) needs a row of its own. |
| limits.csv | rest_nights, max_moves, days_early, days_late | Its one row gives the whole nights that a hive stays put between moves, its most moves in the season, and the days that it may stand in an orchard before and after the bloom. |

A junction that travel.csv joins to only one other place is a dead end. Each gets a warning on standard error, in order, with the line and the spelling of its first appearance. A warning changes neither the plan nor the exit code, and refused input gets only its mistake. If it's an orchard with no contract this year, there's nothing to do. If it's a misspelling, mend it before you use the plan, since the row may have given a slower way back, and the real trip could run past dawn.

## Replanning in mid-season

Save the plan as moves.csv, which has a row for each load, with its night, truck, from, to and hives:

    tmp/main season --csv > season/moves.csv

As the season goes on, correct the rows to what was really driven. When there's news, put it in the other files and replan from the next night. Here the Flatbed breaks down on the first of March, and there's no downtime.csv yet:

    echo 'truck,first_night,last_night' > season/downtime.csv
    echo 'Flatbed,2027-03-01,' >> season/downtime.csv
    tmp/main season --from 2027-03-01

The schedule shows only new trips, and the Isuzu now makes them all. Save the new plan, which begins with the rows already driven:

    tmp/main season --from 2027-03-01 --csv > new.csv
    mv new.csv season/moves.csv

Don't send that straight to moves.csv, since the shell would empty the file before it's read, and don't do the `mv` after exit code 2 or 3.

Rows of moves.csv count in order of night, and then of line, and those from the `--from` night on are ignored. The rest are taken as fact, even if they broke a rule or their truck was listed as off, so take out any load that wasn't delivered. A row is only refused if it's malformed or can't have happened. Keep a broken truck in trucks.csv. If a contract falls through, delete it from contracts.csv, and keep its orchard in travel.csv.

Hives keep their numbers, and their past moves count toward rest_nights and max_moves. Those in place for a bloom that has begun, or is due within days_early, keep that contract whatever its priority. The coverage lists finished contracts too.

Before any hives are sent to a contract, those in the wrong place are given a way out. They are hives with no contract in their orchard, visitors in a quarantined yard, and quarantined hives that would share a site that isn't their own yard. If they can't leave in time, there's an alert on standard error:

    hiveplan: alert: Grove: quarantine broken, leaving 2027-02-17: Creek 1-40
    hiveplan: alert: Hill: overstaying, no way out found: Home 1-60

## What's proved, and what's only tested

The search isn't proved. Its plan is **checked on every run** (src/rules.stet), and if the check failed the program would stop and print no plan. It's **proved** (src/guarantees.stet) that in any plan that passes:

- Every hive that you own is in the plan exactly once, even if it stays at home, and no other hive is.
- In a replan, each hive goes on from where moves.csv leaves it, and no new trip is before the `--from` night.
- While a yard is quarantined, its hives are never at a site at the same time as another yard's, unless both are still where moves.csv left them. Then the quarantined ones get an alert, or the visitors do if it's in the quarantined yard.
- On the night before or after any day of a yard's quarantine, no truck carries both that yard's hives and another yard's, at once or in turn.
- No hive is brought to another yard whose quarantine is running or still to come, even an empty one. Visitors that moves.csv left there get an alert if they stay into the quarantine.
- No truck carries more than its capacity at any minute.
- Hives only travel on scheduled trips. Each lies between one dusk and the next dawn, and is long enough to load, drive and unload.
- A truck has time to drive from each trip to the next. It sets out for the first no sooner than dusk on the plan's first night, from where it last unloaded in moves.csv, or else from its base.
- No truck carries hives on a night when it's off the road. Afterward, it has time to drive to its next trip from where it last unloaded, or else from its base, leaving no sooner than dusk on the night after last_night.
- No hive is in two places at once, or is collected from where it isn't.
- No trip takes a hive past max_moves, or gives it less than rest_nights since an earlier move, counting those in moves.csv.
- A hive only spends a day in an orchard during a bloom that it serves there, or within days_early before it or days_late after it. Every hive ends the season in a yard. The exception to both is a hive that's still where moves.csv left it, and gets an alert.
- A hive that moves.csv hasn't moved gets no alert.
- A contract is only called covered if enough hives stay for its whole bloom, and count toward no other contract on those days. They come on a night before its first day, and leave no sooner than the night of its last.

The rules on trips and sites cover new trips, and the time from the `--from` night on.

It's **not proved** that a contract that's called short really is, since the check doesn't ask whether the search left out hives that could count. Of a shortfall's reasons, it's only proved (src/blockers.stet) that their counts add up to the hives that the search didn't give to that contract.

The proofs begin after the files are read and the drive times are worked out, and they stop before anything is printed. So these are **only tested**:

- The files are read correctly, the drive times and the warnings of dead ends are right, and the plan and its alerts are printed as they are.
- The search ends, and its plan passes the check and is a good one. Lesser contracts don't cost a more important one its cover.
- Each reason for a shortfall is true, and each alert is for a real breach.
- In a replan, hives in place keep their contracts and are counted as well as they can be, late hives leave as soon as they can, and a quarantine that's over costs no bloom.

The main tests plan and replan random seasons, and replay what's printed hive by hive (src/replay.tests). A slow model checks the reasons and the late hives, by trying every move on every night (src/lone_hive.tests). Those seasons are small, with up to 33 hives, 8 contracts and 3 trucks. The model asks less on maps with a drive that outlasts the daylight. With downtime, it only sees that one of an idle hive's trips can help another if the hive goes straight to an orchard and back.

## Limits, and ways round them

### The files

- **The program doesn't know that clocks change,** so a trip could end an hour after dawn, with no warning, on the night when they go forward. Give that night its own row in nights.csv, with both dusk and dawn on the old time, and begin the new time on the next night. example/nights.csv does so for 2027-03-13, whose dawn is at 06:30 by the new time and is written as 05:30. That night's times are printed on the old time, so tell the crew to change their watches when they've finished. An empty drive on the day after has an hour less than the plan supposes.
- **A name that's misspelled the same way in rows to two places passes for a junction,** with no warning, and can hide a slow way back. Check that you know every name after "via" in the schedule, and every name in travel.csv.
- **A cell can't span lines,** even in a column or a row that's otherwise ignored. So a ditto mark (`"`) is refused, and you have to write the note out.
- **A downtime.csv that's a link to a missing file is taken as no downtime,** with no warning. Keep the file itself in the folder.

### The search

- **The search is greedy, and may miss a better plan.** Each trip has one pickup and one drop. A shortfall or an alert is true of the plan shown, but another plan might avoid it.
- **Adding a lesser contract can cost a more important one its cover,** but only if that one, or one above it, needs a lesser one's help, as when its hives can only get home by way of that one's orchard. It can then happen if it takes several lesser contracts' trips, or one order of booking them, to make room. It can also happen with more than 20 contracts, once the search has gone back to cover 20, or in a replan, where hives in place and ways out come first. Give the new contract a larger priority number than the ones that help, or leave it out.

### Replans

- **A replan searches afresh,** so even with no news it may differ from the saved plan, and may cover less. Follow the saved plan until there's news.
- **moves.csv can't record an empty drive,** and a truck only sets out at dusk on the `--from` night, from where it last unloaded. So a replan can lose a load that counted on a drive that day, and replanning every night can put one off for ever. If that night's load goes ahead all the same, enter it in moves.csv and replan from the night after.
- **`--csv` drops any columns that you've added** to moves.csv, and the `mv` then loses them. Keep a copy first, or keep your notes in another file.
- **moves.csv doesn't say which contract a load was for,** so the hive numbers under COVERAGE may differ from the saved plan's. If the hives in an orchard can't cover all of its contracts, priority decides among the blooms that have begun. That may not be the one that they were sent for, and may take them home in the middle of it, or keep them past their way out. Give the one that you mean the lower priority number, or delete the other.
- **The hives that stayed are only counted exactly for up to 30 contracts** in one orchard that are linked by a chain of overlapping blooms. With more, a replan may call one short that needn't be. It may also do so if a count takes about half a second, which has only been seen with 20 or more linked contracts and hundreds of loads. Delete that orchard's finished contracts from contracts.csv.
- **Hives that came late don't count,** so they're taken away again. If the grower wants to keep them, make the contract's first_day the day after the night when they came.
- **Hives stay for a bloom that's due even if they then have no way out,** or it was other hives' way out, and there's an alert. To have them collected instead, delete that contract, or put its first_day more than days_early after the `--from` night.
- **Hives that visited a quarantined yard aren't kept apart afterward.** They get an alert, and then mix with the rest of their own yard's. To keep them apart, give their own yard a row in quarantines.csv, which goes for all of its hives.
- **You can't say that hives have died, or mustn't be moved,** except by lowering the count in yards.csv, and that's refused while moves.csv names them. Take their numbers out of moves.csv, renumber the rest from 1, and then lower the count, to 0 if the law forbids moving a quarantined yard's. The plan no longer knows where those hives are or what they've covered, so keep others away from them yourself.

### Speed

A season of 90,000 hives, 800 contracts and 30 trucks takes about a second to plan. Replanning it takes about as long, or a few seconds more if every yard is quarantined or every contract falls through. Weekly services, or the loss of 10 trucks, cost next to nothing.

- **It's slower when hundreds of contracts are short.** With 4 trucks, that season takes about 25 seconds, and with 2 about 35.
- **A replan is much slower if most of the trucks are gone or off the road.** With 4 of the 30 left it takes two minutes or more, and with 2 over three. Eleven nights with no truck at all take about 20 seconds. Deleting the contracts that you can no longer hope to cover leaves it less to try.
- **Many yards with few trucks are slow, even in a small season.** It takes two or three minutes to plan 8,000 hives in 200 yards, with 20 contracts, 2 trucks and one quarantine. Two more trucks, or the same hives listed as 20 yards, bring that down to seconds.

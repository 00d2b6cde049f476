# hiveplan

Plans a beekeeper's nightly truck moves to cover pollination contracts. It reuses hives as one bloom ends and the next begins, keeps quarantined colonies apart, and says what blocked any contract that it couldn't cover.

    stet build
    tmp/main example

That prints each night's schedule, each contract's coverage and the shortfalls. Here is some of it:

    Night of 2027-03-08, dusk 18:30 to dawn 06:30
      Flatbed  18:30-21:45  Alvarez -> Home  120 hives  Home 281-400
      Flatbed  by 23:15     Home -> Alvarez  empty      1h30 drive
      Flatbed  23:15-02:15  Alvarez -> Chen  240 hives  Home 41-280

    Contract  Orchard  Bloom                     Needs  Gets  Status    Hives
    Cherries  Chen     2027-03-12 to 2027-03-30    240   240  covered   Home 41-280
    Plums     Baker    2027-02-26 to 2027-03-14    150   120  SHORT 30  Creek 1-120

    Plums is short by 30 hives.
      Working elsewhere during this bloom: 360 on Almonds
      A quarantine bars them from the orchard, or from a site on their way: 40 of Home

Each yard's hives are numbered from 1. A night is named for its evening, and a trip's times include loading and unloading. The exit code is 0 if every contract is covered, 1 if some are short or there's an alert, 2 for a mistake in the input, and 3 if output was lost.

## The files

The folder holds seven CSV files and an optional eighth, each with a first line that names its columns. Copy `example/` to start. Dates are written as 2027-03-08, and names match whatever their case. You may add columns of your own, such as a note. A cell can't span lines, even in a column or a row that's otherwise ignored, so a ditto mark (`"`) is refused, with its file and line.

| File | Columns | Notes |
|-|-|-|
| yards.csv | yard, hives | Where the hives start. A yard with 0 is a place to rest. |
| quarantines.csv | yard, first_day, last_day | Leave last_day empty if there's no end yet. With no quarantines, keep just the first line. |
| contracts.csv | contract, orchard, first_day, last_day, hives, priority | A lower priority number wins, and then the earlier row. |
| trucks.csv | truck, capacity, base, load_minutes, unload_minutes | Capacity is in hives. The base is the yard where the truck starts. |
| downtime.csv | truck, first_night, last_night | Optional. The nights when a truck is off the road, including both. Leave last_night empty if it's off for good. |
| travel.csv | from, to, minutes | A row serves both directions, unless the way back has its own. Rows are chained into the quickest drive. Any other name is a junction. |
| nights.csv | from, dusk, dawn | Each row lasts until the next. The first is the first night on which anything can move. |
| limits.csv | rest_nights, max_moves, days_early, days_late | One row: the whole nights that a hive stays put between moves, its most moves in the season, and the days that it may stand in an orchard before and after the bloom. |

### When a truck is off the road

Give it a row in downtime.csv for each service or breakdown. The rows may overlap.

    truck,first_night,last_night
    Flatbed,2027-02-09,2027-02-10
    Isuzu,2027-03-01,

It stands where it last unloaded, or else at its base, and sets out from there at dusk on the night after last_night. The plan uses other trucks or other nights. If there are none, the shortfall says:

    No truck has the room or the time to take them there and away again: 60 of Home

A row is refused if it's malformed, names a truck that isn't in trucks.csv, or ends before it begins. But a downtime.csv that's a link to a missing file is taken as no downtime, with no warning, so keep the file itself in the folder.

### Misspelled names in travel.csv

A name that's neither a yard nor an orchard is a dead end if travel.csv joins it to only one other place, by one row or two. Each gets a line on standard error, with the line number and the spelling of its first appearance, and in that order:

    hiveplan: travel.csv: line 3: warning: Hmoe is a dead end, and isn't a yard or an orchard

If it's a road to an orchard with no contract this year, there's nothing to do. If it's a misspelling, mend it before you use the plan: the row may have given a slower way back, and the real trip could run past dawn. A warning changes neither the plan nor the exit code, and input that's refused gets only its mistake.

A name that's misspelled the same way in rows to two places still passes for a junction, with no warning. It can hide a slow way back, so check that you know every name after "via" in the schedule, and every name in travel.csv.

### When the clocks go forward

The program doesn't know that clocks change, and that night is an hour shorter than it looks. A trip could end an hour after dawn, with no warning. So give it a row of its own in nights.csv, with both dusk and dawn on the old time, and begin the new time with a row for the next night. If the clocks go forward early on 2027-03-14, and dawn that day is at 06:30 by the new time:

    2027-03-13,19:00,05:30
    2027-03-14,20:00,06:00

All of that night's times are printed on the old time, so tell the crew to change their watches when they've finished. An empty drive on the day after has an hour less than the plan supposes.

## Replanning in mid-season

Save the plan as one more file, moves.csv:

    tmp/main season --csv > season/moves.csv

It has a row for each load:

    night,truck,from,to,hives
    2027-02-10,Flatbed,Home,Grove,"Home 1-20, Creek 7"

As the season goes on, correct the rows to what was really driven. When there's news, put it in the other files and replan from the next night. Then save the new plan, which begins with the rows already driven:

    tmp/main season --from 2027-02-15
    tmp/main season --from 2027-02-15 --csv > new.csv
    mv new.csv season/moves.csv

Don't send the second command straight to moves.csv, since the shell would empty the file before it's read. And don't do the `mv` after exit code 2 or 3.

Rows count in order of night, and then of line. Those from the `--from` night on are ignored. What's driven is fact, even if it broke a rule, and a row is only refused if it's malformed or can't have happened. If a contract falls through, delete it from contracts.csv, and keep its orchard in travel.csv.

Hives keep their numbers, and their moves count toward rest_nights and max_moves. Each truck sets out at dusk from where it last unloaded. The schedule shows only new trips, and the coverage lists finished contracts too. Hives in place for a bloom that has begun, or is due within days_early, keep that contract whatever its priority.

moves.csv doesn't say which contract a load was for. So where an orchard has several, a replan works out a way of counting the hives that stayed which covers them all, if there is one. The hive numbers under COVERAGE may then differ from the saved plan's. **The limit is 30 contracts** in one orchard that are linked by a chain of overlapping blooms. With more, it only tries two quick ways of counting, and may call one short that needn't be. It does the same if working one out takes about half a second, which has only been seen with 20 or more linked contracts and hundreds of loads. To get round either, delete that orchard's finished contracts from contracts.csv.

**To report a breakdown,** leave the truck in trucks.csv, since moves.csv names it. Add a row to downtime.csv, with no last_night until you know when it'll be back, and replan:

    echo 'Flatbed,2027-02-15,' >> season/downtime.csv
    tmp/main season --from 2027-02-15

If there's no such file yet, begin it with the line `truck,first_night,last_night`. Take any load that the truck didn't deliver out of moves.csv, since a row there is fact even if its truck was listed as off that night.

**Hives that came late** don't count, so they're taken away again. If the grower wants to keep them, give the contract a later first_day in contracts.csv: the day after the night when they came.

Before any hives are sent to a contract, those in the wrong place are given a way out: hives with no contract in their orchard, visitors in a quarantined yard, and quarantined hives that would share a site that isn't their own yard. A way out may go through contracts that still need hives, and then comes before sending any others there. If they can't leave in time, there's an alert on standard error:

    hiveplan: alert: Grove: quarantine broken, leaving 2027-02-17: Creek 1-40
    hiveplan: alert: Hill: overstaying, no way out found: Home 1-60

Hives that can't leave an orchard until their quarantine has stopped binding are treated like any others in place, so they stay for their blooms unless they'd break another quarantine. They still get the alert, with the night when they do leave. In a yard, they're taken away as soon as they can be.

### Limits of a replan

- **`--csv` drops any columns that you've added** to moves.csv, and the `mv` above then loses them. Keep a copy first, or keep your notes in another file.
- **moves.csv can't record an empty drive,** and a truck only sets out at dusk on the `--from` night. So a replan can lose a load that counted on a drive that day, and replanning every night can put one off for ever. Follow the saved plan until there's news. If that night's load goes ahead all the same, enter it in moves.csv and replan from the night after.
- **moves.csv doesn't say which contract a load was for.** If the hives in an orchard can't cover all of its contracts, priority decides among the blooms that have begun. That may not be the one that they were sent for, and may take them home in the middle of it, or keep them past their way out. Give the one that you mean the lower priority number, or delete the other.
- **Hives stay for a bloom that's due even if they then have no way out,** and get an alert. They also keep it from hives whose way out it was. To have them collected instead, delete that contract, or put its first_day more than days_early after the `--from` night.
- **Hives that stood in a quarantined yard aren't kept apart afterward.** They get an alert, and then mix with the rest of their own yard's. To keep them apart, give their own yard a row in quarantines.csv, which goes for all of its hives.
- **You can't say that hives have died, or mustn't be moved,** once moves.csv names them. A yard with fewer hives than that is refused. Take their numbers out of moves.csv, renumber the rest from 1, and then lower the count in yards.csv. The plan no longer knows where those hives are or what they've covered, so keep others away from them yourself.

## How good the plan is

The search is greedy. It takes the contracts by priority, and when one is short, it retries that one and the more important ones in other orders. In a season with quarantines, it then tries them again with each load on a truck that's already out that night, where one has time, to leave a truck for the hives that must be kept apart. It may miss a better plan, so a shortfall says what's in the way in this plan, and not that no plan exists. Each trip has one pickup and one drop.

Some contracts can only be covered with a lesser one's help, as when the hives can only get home by way of its orchard. As each lesser contract comes up, the search goes back to try that, and then plans the ones between them again.

**Adding a lesser contract** never costs a more important one its cover, if that one and all above it need no such help. If they do, it still can:

- when trucks or hives are so scarce that it takes the trips of several lesser contracts, or one order of booking them, to make room. That happened in 15 of 40,000 small, tight random seasons.
- in a season with more than 20 contracts, where the search may stop going back, or once it has gone back and covered 20.
- in a replan, where hives in place keep their contracts, and ways out come first.

If it happens, give the new contract a larger priority number than the ones that help, or leave it out.

A replan searches afresh from its night on, so even with no news it may differ from the saved plan, and may cover less. Ways out are booked greedily too, including those through contracts: an alert is true of the plan shown, but another plan might avoid it.

A season of 90,000 hives, 800 contracts and 30 trucks takes about a second. It's slower when hundreds of contracts are short: with 4 trucks, it takes about 25 seconds. Many yards with few trucks are slower still, even in a small season: 8,000 hives in 200 yards, with 20 contracts, 2 trucks and one quarantine, take two or three minutes. Two more trucks, or the same hives listed as 20 yards, bring that down to seconds.

Replanning the season of 90,000 hives takes about as long as planning it, and a few seconds more if every yard is quarantined or every contract falls through. It's much slower if the season was planned for far more trucks than are left: with 4 of the 30 it takes two minutes or more, and with 2 it takes over three, where a fresh plan takes about 35 seconds. That goes for trucks that are off the road too. Deleting the contracts that you can no longer hope to cover leaves it less to try. Weekly services for all 30, or the loss of 10, cost next to nothing, but replanning around 11 nights with no truck at all takes about 20 seconds.

## What's proved, and what's tested

The search isn't proved. Its plan is **checked on every run** (src/rules.stet), and if the check failed the program would stop and print no plan. It's **proved** (src/guarantees.stet) that in any plan that passes:

- Every hive that you own is in the plan exactly once, even if it stays at home, and no other hive is.
- In a replan, each hive goes on from where moves.csv leaves it, and no new trip is before the `--from` night.
- While a yard is quarantined, its hives are never at a site at the same time as another yard's, unless both are still where moves.csv left them. Then the quarantined ones get an alert, or the visitors do if it's in the quarantined yard.
- On the night before or after any day of a yard's quarantine, no truck carries both that yard's hives and another yard's, at once or in turn.
- No hive is brought to another yard whose quarantine is running or still to come, even an empty one. Visitors that moves.csv left there get an alert if they stay into the quarantine.
- No truck carries more than its capacity at any minute.
- Hives only travel on scheduled trips. Each lies between one dusk and the next dawn, and is long enough to load, drive and unload.
- A truck has time to drive from each trip to the next. It sets out for the first no sooner than dusk on the plan's first night, from where it last unloaded in moves.csv, or else from its base.
- No truck carries hives on a night when it's off the road. Afterward, it has time to drive to its next trip from where it last unloaded, or else from its base, leaving no sooner than dusk on the night after last_night.
- No hive is in two places at once, or is collected from where it isn't.
- No trip takes a hive past max_moves, or gives it less than rest_nights since an earlier move, counting those in moves.csv.
- A hive only spends a day in an orchard during a bloom that it serves there, or within days_early before it or days_late after it. Every hive ends the season in a yard. The exception to both is a hive that's still where moves.csv left it, and gets an alert.
- A hive that moves.csv hasn't moved gets no alert.
- A contract is only called covered if enough hives stay for its whole bloom, and count toward no other contract on those days. They come on a night before its first day, and leave no sooner than the night of its last.

The rules on trips and sites cover new trips, and the time from the `--from` night on. A yard's hives are those that start the season there, so visitors to a quarantined yard aren't kept apart once they've left it.

It's **not proved** that a contract that's called short really is. The search chooses which hives count toward which contract, and the check doesn't ask whether it left any out. That a replan makes the most of the hives that stayed is only tested, against a search of every way to count them.

Of a shortfall's reasons, it's only proved (src/blockers.stet) that their counts add up to the hives that the search didn't give to that contract.

The proofs begin after the files are read and the drive times are worked out, and they stop before anything is printed. So these are **only tested**: reading the files (which includes refusing a cell that spans lines, and joining a truck's rows of downtime), the warnings of dead ends, the drive times, that the search's plan passes the check and is a good one, that lesser contracts don't cost a more important one its cover, that each reason for a shortfall is true, and printing. In a replan, so are these: that each alert is for a real breach and is printed, that late hives leave as soon as they can, that a quarantine that's over costs no bloom, and that hives in place keep their contracts.

The largest test (src/report.tests) plans 5,000 random seasons: on a straight road, in two valleys a day apart, among orchards that can only be reached by way of each other, and on networks with loops, junctions, slower ways back, sites with no road and quarantines with no end. It reads back what's printed and replays it hive by hive, including the empty drives, the directions, the "(quarantined)" marks and the hive numbers under COVERAGE. A shortfall has to account for every hive, with the reason that a slow model finds by trying every move on every night (src/lone_hive.tests). Those seasons are small: up to 33 hives, 8 contracts and 3 trucks, over two months.

It also replans 3,600 of those seasons from a random night: as planned, after new quarantines and changed contracts, and after a careless crew has missed some loads and made up others. The alerts have to name exactly the hives that break a rule in the replay. The slow model checks that none of those could have left sooner alone, even by way of one more contract that has room, except on maps with a drive that outlasts the daylight. Another 900 replans have all their blooms in one orchard, and 2,000 have a quarantine that's over before any truck is back.

Another 6,600 plans and replans have trucks off the road. One trip can then decide where a truck stands for the next. The slow model allows for that when an idle hive goes straight to an orchard and back, but not on longer routes. Unless a drive outlasts the daylight, it only accepts that the search didn't fit a hive's trips in if one of those trips can spoil another. A late hive whose trip other loads need has to leave sooner if any route would serve them too.

# Reviews

These describe the program as each review found it. Bugs 1, 2, 4 and 5 have since been mended, and a cell that spans lines (question 10) is now refused. For the rest, the owner has decided that the program stays as it is, and README.md gives each as a limit.

## 2027-01-07, after downtime.csv

Three bugs. No panic, and no plan that mixed quarantined hives, overloaded a truck or used one that was off the road.

**Tried:** 10,000 random seasons with downtime, each planned and then replanned three times with news and a careless crew, and replayed by a separate checker. Replans with no news, against the saved plan. Downtime outside the season, and a truck that's always off, against no downtime. Odd, empty, cut short and linked copies of downtime.csv. Yard names with commas, quotes and digits through `--csv` and `--from`. The first and last dates, a full disk, and large seasons that lose most of their trucks.

The cases below start from these rows, with no quarantines or downtime:

    yards.csv      Home,60
    contracts.csv  Almonds,Grove,2027-02-11,2027-02-21,60,1
    trucks.csv     Flatbed,120,Home,30,30
    travel.csv     Home,Grove,60
    nights.csv     2027-02-01,20:00,06:00
    limits.csv     2,6,3,3

"Save the plan" means `tmp/main season --csv > season/moves.csv`.

### Bug 1. A replan takes hives away in mid-bloom from a contract that they cover

    yards.csv      Home,80
    contracts.csv  Early,Grove,2027-02-10,2027-02-18,40,1
                   Main,Grove,2027-02-10,2027-02-28,40,2
                   Late,Grove,2027-02-25,2027-03-15,20,3

Save the plan, which covers all three. All 80 go on 02-09. Home 1-20 leave on 02-18, Home 21-60 on 02-28, and Home 61-80 on 03-15. Change nothing, and run with `--from 2027-03-01`.

**Right answer:** all three are covered, and Home 61-80 stay until 03-15. Early had Home 1-20 and 61-80, Main had Home 21-60, and Late has Home 61-80. README.md says that hives in place for a bloom that has begun keep that contract.

**The program** says that Late gets 0 of 20, and trucks Home 61-80 home on 03-01, with two weeks of its bloom to go. With `--from 2027-04-01`, after every load was driven as planned, it still calls Late `SHORT 20`. Of 10,000 random seasons with three contracts in one orchard, all covered and driven as planned, 161 had one called short afterward.

### Bug 2. A shortfall blames a quarantine that ended days before the bloom

    yards.csv      Home,60 and Creek,20
    travel.csv     Home,Grove,60 and Creek,Grove,60
    contracts.csv  Almonds,Grove,2027-02-11,2027-02-21,80,1
                   Cherries,Grove,2027-02-22,2027-03-04,80,1

Save the plan, in which all 80 stay for both. Add the quarantine `Creek,2027-02-14,2027-02-16` and the downtime `Flatbed,2027-02-15,2027-02-20`, and run with `--from 2027-02-15`.

**Right answer:** an alert for the breach, and Cherries covered by the hives that stand there, as it is with `--from 2027-02-17`. If the owner wants Creek's hives taken away all the same, the reason still has to be true (rule 6 in NOTES.md). A quarantine binds only on its dates, and this one bars nothing after the night of 02-16.

**The program** takes Creek 1-20 home on 02-21, and says that Cherries is short by 20 because "A quarantine bars them from the orchard, or from a site on their way". If Cherries begins on 02-25, it trucks them out on 02-21 and back in on 02-24. With the further downtime `Flatbed,2027-02-25,` no truck could collect any hive after Cherries, but Creek's are still blamed on the quarantine.

### Bug 3. A downtime.csv that's a broken link is taken as no downtime

Run `ln -s service.csv season/downtime.csv` with no service.csv in the folder, as after it's been renamed.

**Right answer:** exit code 2. NOTES.md says that a downtime.csv that's there but can't be read is refused.

**The program** plans with every truck on the road, gives no warning, and exits with 0.

### For the owner to decide

Each of these follows README.md or NOTES.md, and could still hurt.

1. **Should hives that stood in a quarantined yard be kept apart afterward?** Add the yard Creek, with roads to Grove, the move `2027-02-02,Flatbed,Home,Creek,Home 1-30` and the quarantine `Creek,2027-02-03,`. From 02-07, those 30 get an alert, but go straight to Grove, unmarked, and are joined there by the rest of Home.
2. **Should a truck be able to drive empty on the day before the `--from` night?** With 120 hives owned and needed, a capacity of 60 and a drive of 300 minutes, the plan delivers on 02-09 and 02-10. With no news, a replan from 02-10 drops the second load and is short by 60, since the truck only sets out at dusk.
3. **Should hives stay for a bloom that's only due, if no truck can then collect them?** Save the plan, and add `Cherries,Grove,2027-02-23,2027-03-04,60,1` and the downtime `Flatbed,2027-03-01,`. From 02-19 the hives go home on 02-21. From 02-20 they're left in Grove for good, with an alert.
4. **Should moves.csv say which contract a load is for?** Use the limits `7,6,0,1`, with `Short,Grove,2027-02-13,2027-02-15,20,1` and `Long,Grove,2027-02-11,2027-02-28,60,2`. The plan covers Long. With no news, a replan from 02-20 counts 20 of its hives toward Short, and takes them home in the middle of Long's bloom.
5. **Is a replan fast enough when many trucks are lost?** In the season of test/seasons.sh, losing 26 of 30 trucks on 03-20 took 104 seconds, and losing 28 took 198, where a fresh plan with that downtime took 20. Losing 5 of 10 on 04-01, with the limits `2,12,5,7`, took 82 against 13. Other runs shared the machine.
6. **Are the two ways to overrun a night without a warning acceptable?** With no row for the change of clocks, a trip on 03-13 is planned for 9h50 of a night that has 9 hours. And the rows `Grove,Hmoe,700`, `Hmoe,Mill,5` and `Mill,Home,5` hide a slow way back, so the trip home is timed by the 60 minutes of the way out.

## 2027-01-07, a second look

Three more bugs. The code hasn't changed, so bugs 1 to 3 are still open. No panic.

**Tried:** 6,000 random seasons of up to 20 contracts, with wide limits and up to 30 rows in nights.csv, each replanned with no news. The 4,000 with no downtime got the same reports as from the program before there was a downtime.csv. Another 12,000 were replanned four times in a row with news, and where no orchard has two contracts, their coverage matched a count from `--csv`. Seasons with one lesser contract, truck or yard taken out. Replanning every night. Spreadsheet exports, odd numbers, dates and times, and the options in any order. Times for a full table of distances, small trucks, hundreds of yards, and a moves.csv that lists every pallet.

The cases start from the rows at the top of the first review, unless they give their own. Bugs 4 and 5 use these:

    yards.csv      Home,120
    travel.csv     Home,Near,200 and Near,Mid,60 and Mid,Far,300
    nights.csv     2027-02-01,18:30,06:30 and 2027-03-01,20:00,06:00
    contracts.csv  Almonds,Far,2027-02-11,2027-03-05,60,1
                   Cherries,Mid,2027-03-07,2027-03-20,60,3

A trip between Home and Far fits a February night, but not a March one. So the plan covers both contracts, and brings Almonds' hives home by way of Cherries.

### Bug 4. Adding a lesser contract costs the most important one its cover

Add `Plums,Near,2027-02-20,2027-03-05,60,2`.

**Right answer:** Almonds stays covered. NOTES.md says that adding lesser contracts doesn't cost a more important one its cover, and its exception is for more than 20. All three can be covered, as they are if Plums has priority 4.

**The program** covers Plums and Cherries, and gives Almonds 0 of 60, while 60 hives stay at Home all season. It blames the length of the night. In 14 of 4,520 random seasons with 3 to 20 contracts, taking out one lesser contract gave a more important one its cover. One of those has no road longer than an hour.

### Bug 5. A replan with no news leaves hives in an orchard for good

Add `Plums,Near,2027-02-20,2027-03-05,60,4`, and save the plan. It covers all three, and brings every hive home. Change nothing, and run with `--from 2027-02-25`.

**Right answer:** the rest of the saved plan, with no alert. Home 1-60 go from Far to Cherries on 03-05, and Plums' hives go home. README.md allows that another plan might avoid an alert, but it also says that hives are given a way out before any are sent to a contract, and so did the ticket for replanning.

**The program** sends Plums' hives to Cherries, which was the only way out of Far. Home 1-60 are never collected, though the truck is idle on every night but two: `Far: overstaying, no way out found: Home 1-60`. It does the same from 02-20 and from 03-05.

### Bug 6. 8,000 hives and 20 contracts take two and a half minutes

    quarantines.csv  Y0,2027-02-11,2027-03-13
    trucks.csv       T0,120,Y0,45,40 and T1,264,Y1,45,40
    nights.csv       2027-02-01,19:00,05:30
    limits.csv       2,8,7,7

Give the other three files just their first lines, and run this in the folder. It makes 200 yards of 40 hives, on a ring road.

    awk 'function date(n) { return sprintf("2027-%02d-%02d", 2 + int(n / 28), 1 + n % 28) }
      BEGIN {
        for (i = 0; i < 200; i++) {
          print "Y" i ",40" >> "yards.csv"
          print "Y" i ",Y" (i + 1) % 200 ",6" >> "travel.csv"
        }
        for (i = 0; i < 20; i++) {
          n = 5 + i * 37 % 120
          print "O" i ",Y" i * 37 % 200 "," 10 + i >> "travel.csv"
          print "C" i ",O" i "," date(n) "," date(n + 10 + i % 19) ",1500," i % 3 >> "contracts.csv"
        }
      }'

**Right answer:** a plan in seconds. README.md's worst time for a fresh plan is a minute, for one truck and 300 yards, and it speaks of seasons with hundreds of short contracts. This one has five.

**The program** took 156 seconds, with the machine to itself, and 43 without the quarantine. With two more trucks it took 8, and with the same hives in 20 yards, under one.

### More for the owner to decide

7. **How should a beekeeper say in mid-season that hives can't be moved, or have died?** NOTES.md says to list a yard with 0 hives if the law forbids moving them. Once any of them has been driven, a replan refuses that, even if they're all home again: `moves.csv: line 3: Creek has no hive 1`. Lowering Home from 60 to 55 after losses is refused in the same way.
8. **Should moves.csv be able to record an empty drive?** Without it, question 2 can put a load off for ever. Take 120 hives owned and needed, a capacity of 60 and a drive of 300 minutes, and follow README.md's routine every night from 02-20. The second load home is always planned for tomorrow, since the truck is always taken to be at Home at dusk. On 03-02 it's still in Grove, with an alert that it's leaving on 03-03.
9. **Should `--csv` keep the columns that a user adds to moves.csv?** Columns such as `driver` and `note` are accepted, and left out of the new file with no warning. README.md's `mv` then deletes the only copy.
10. **Should a cell that spans lines get a warning?** Give quarantines.csv a `note` column, and type a ditto mark (`"`) as the note of two rows in turn. By the rules of CSV, the second row is then part of the first one's note. Its quarantine is ignored, and its hives share an orchard with healthy ones, with exit code 0.

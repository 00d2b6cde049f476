// Seasons that once showed a fault, in the program or in its replay. Each was found among many
// thousands of random ones, and is written out so that it outlasts changes to how those are drawn.
// `worlds.parse` explains the rows.
import ./printouts { has_unbooked_hives }
import ./replay { expect_sound }
import ./worlds

test "the search owns up if a move to a nearer yard leaves no time for the delivery" {
  world = worlds.parse("""
    yards        8 6 4
    quarantines  S0 1-4; S0 29-43
    contracts    S3 5-9 4 0; S3 22-29 2 1; S3 16-17 10 0; S4 10-12 9 1; S4 30-37 7 1; S3 31-39 4 1
    trucks       4 S1 76 5
    downtime     T0 23-30; T0 1-8; T0 19-22; T0 31-33
    travel       S0 S1 1; S1 S6 12; S6 S3 11; S3 S4 64; S4 S2 5; S2 S5 17
    nights       6
    limits       1 7 0 2
    """)
  expect_sound(world)
  expect has_unbooked_hives(world)
}

test "the search owns up if three trucks' downtime makes trips fit alone but not together" {
  world = worlds.parse("""
    yards        5 8 0
    quarantines  S2 2-2
    contracts    S3 11-12 10 0; S3 3-3 6 1; S4 7-9 3 1; S6 28-32 1 0; S6 19-23 3 2; S6 32-33 9 0
    contracts    S4 24-24 11 1; S6 31-37 9 2
    trucks       4 S1 74 5; 3 S1 51 5; 1 S1 52 5
    downtime     T2 5-; T2 29-32; T1 26-31; T1 25-30; T0 32-33
    travel       S2 S1 27; S1 S3 163; S3 S0 81; S0 S4 46; S4 S6 142; S6 S5 13
    nights       9
    limits       4 7 1 3
    """)
  expect_sound(world)
  expect has_unbooked_hives(world)
}

test "trips may spoil each other in only some turns of a night, for a truck with room for one" {
  world = worlds.parse("""
    yards        6 11 0
    contracts    S6 10-13 11 0; S5 22-23 4 1; S6 0-7 1 0; S3 28-35 4 1; S5 29-34 2 2; S6 15-23 1 1
    contracts    S3 28-35 10 2
    trucks       1 S1 15 5
    downtime     T0 4-8; T0 24-25; T0 0-0; T0 14-21; T0 18-25; T0 1-5; T0 12-14
    travel       S2 S6 67; S6 S1 51; S1 S3 79; S3 S0 46; S0 S5 103; S5 S4 27
    nights       9
    limits       1 7 2 1
    """)
  expect_sound(world)
  expect has_unbooked_hives(world)
}

test "trips may spoil each other in only some turns of a night, on short roads" {
  world = worlds.parse("""
    yards        4 1 1
    quarantines  S1 10-19
    contracts    S5 22-27 11 0; S4 13-21 11 2; S3 2-5 2 2; S3 30-38 12 1; S6 18-20 10 1
    contracts    S6 16-17 7 1
    trucks       7 S0 20 5
    downtime     T0 11-14; T0 2-3; T0 7-7; T0 11-14; T0 16-20; T0 10-13; T0 12-13; T0 18-20
    downtime     T0 28-29; T0 9-14
    travel       S0 S3 24; S3 S4 43; S4 S5 29; S5 S1 3; S1 S2 29; S2 S6 32
    nights       17
    limits       3 4 3 2
    """)
  expect_sound(world)
  expect has_unbooked_hives(world)
}

test "trips may spoil each other in only some turns of a night, in a replan with two trucks" {
  world = worlds.parse("""
    yards        6 11 0
    quarantines  S2 0-19; S1 14-24
    contracts    S3 11-18 7 2; S6 24-30 1 2; S3 30-30 12 0
    trucks       7 S2 64 5; 8 S0 31 5
    downtime     T1 21-27; T1 15-18; T0 6-8; T0 24-30; T0 24-31; T1 19-26; T0 23-28; T1 30-30
    downtime     T1 21-27; T0 18-22
    travel       S1 S2 1; S2 S4 37; S4 S5 36; S5 S0 9; S0 S6 13; S6 S3 116
    nights       1
    limits       3 7 3 2
    moves        10 T0 S1 S3 10; 10 T1 S0 S3 0,1,2,3,4,5
    from         17
    """)
  expect_sound(world)
  expect has_unbooked_hives(world)
}

test "trips may spoil each other in only some turns of a night, in a replan with one truck" {
  world = worlds.parse("""
    yards        4 8 0
    contracts    S4 10-13 9 0; S5 1-4 2 0; S3 13-16 9 1; S3 28-35 6 1; S6 8-14 4 2; S4 13-18 10 1
    contracts    S5 33-34 8 2
    trucks       2 S1 6 5
    downtime     T0 5-12; T0 31-31; T0 0-6; T0 7-9; T0 9-14; T0 5-10; T0 33-34; T0 0-0; T0 0-6
    downtime     T0 8-12
    travel       S6 S3 46; S3 S1 19; S1 S0 48; S0 S4 4; S4 S2 82; S2 S5 31
    nights       46
    limits       1 7 2 3
    moves        0 T0 S0 S5 0,1; 7 T0 S5 S4 0,1; 9 T0 S1 S4 4,5; 9 T0 S0 S4 2,3; 9 T0 S1 S4 6,7
    moves        9 T0 S1 S4 8; 12 T0 S1 S3 9; 12 T0 S1 S3 10,11; 13 T0 S4 S2 0,1; 13 T0 S4 S2 2,3
    moves        13 T0 S4 S0 8; 13 T0 S4 S0 6,7; 13 T0 S4 S2 4,5; 16 T0 S3 S1 9; 16 T0 S3 S1 10,11
    from         21
    """)
  expect_sound(world)
  expect has_unbooked_hives(world)
}

test "a truck that brings hives before its downtime is the one that collects them after it" {
  world = worlds.parse("""
    yards        6 7 6
    quarantines  S0 8-; S1 10-13
    contracts    S4 27-29 11 1; S4 25-32 9 0; S3 20-21 9 1; S4 5-7 6 2; S6 27-35 4 1; S3 2-4 11 0
    contracts    S4 21-27 2 0
    trucks       4 S2 60 54; 4 S2 11 51; 5 S2 5 49
    downtime     T2 19-26; T1 22-23; T2 3-4
    travel       S4 S0 220; S9 S0 193; S3 S8 14; S8 S3 173; S3 S2 30; S7 S4 41; S7 S0 18; S2 S0 75
    travel       S0 S2 463; S0 S1 24; S1 S0 1050; S5 S9 204; S1 S9 148; S9 S1 897; S0 S9 1243
    travel       S6 S0 134; S2 S3 244; S6 S5 78; S1 S7 117; S7 S1 248; S6 S8 206; S8 S6 1567
    nights       48
    limits       1 4 0 0
    moves        1 T0 S2 S3 13,14,15; 1 T1 S2 S3 16,17,18; 1 T2 S0 S3 0,1,2,3,4
    from         4
    """)
  expect_sound(world)
}

test "the trucks are blamed for a hive whose trip other loads count on, with one truck" {
  world = worlds.parse("""
    yards        4 5 4
    quarantines  S2 9-20; S2 2-10; S1 26-29
    contracts    S4 23-24 9 1; S5 23-30 11 1; S4 25-31 9 1; S6 30-32 7 2
    trucks       1 S1 79 5
    downtime     T0 29-30; T0 25-26
    travel       S4 S2 68; S2 S5 115; S5 S3 145; S3 S0 67; S0 S1 8; S1 S6 47
    nights       21
    limits       0 7 2 3
    """)
  expect_sound(world)
}

test "the trucks are blamed for a hive whose trip other loads count on, among other reasons" {
  world = worlds.parse("""
    yards        9 7 1
    quarantines  S0 12-20; S2 30-43
    contracts    S4 16-17 11 1; S6 6-13 4 0; S3 28-31 3 1; S3 27-34 2 2; S5 28-36 12 2
    contracts    S5 10-11 2 1; S4 15-21 9 2; S6 33-35 8 2
    trucks       2 S1 63 5
    downtime     T0 12-12; T0 31-36
    travel       S0 S3 185; S3 S4 15; S4 S5 8; S5 S1 73; S1 S2 134; S2 S6 186
    nights       3
    limits       4 7 3 1
    """)
  expect_sound(world)
}

test "a delivery may be what gives a truck the time to collect, by speeding up another load" {
  world = worlds.parse("""
    yards        9 1 1
    quarantines  S0 26-29
    contracts    S3 14-16 3 2; S3 25-27 3 0; S6 14-17 2 1; S4 2-5 6 0; S4 8-13 5 1; S4 9-14 1 0
    contracts    S3 8-10 5 0; S4 9-11 4 2
    trucks       5 S0 1 5; 6 S1 43 5
    downtime     T0 4-5; T0 0-3; T1 2-8; T0 8-12; T1 4-5; T0 17-17; T1 5-; T1 0-5
    travel       S0 S1 34; S1 S2 42; S2 S3 110; S3 S4 135; S4 S5 126; S5 S6 136
    nights       15
    limits       1 3 3 2
    moves        0 T1 S0 S1 0,1,2; 1 T1 S0 S4 3,4,5,6,7,8
    from         6
    """)
  expect_sound(world)
}

test "the trucks aren't blamed if one could deliver, and wait there for downtime to end" {
  world = worlds.parse("""
    yards        11 2 11
    quarantines  S1 31-32; S1 12-21; S0 18-
    contracts    S5 1-7 8 2; S5 8-8 12 2; S3 8-15 4 0; S5 31-32 4 1; S6 25-27 5 0; S3 27-29 4 2
    contracts    S4 20-21 8 2
    trucks       1 S0 61 19; 1 S1 7 47
    downtime     T1 19-24; T1 3-9; T1 18-24; T1 0-5; T1 31-31
    travel       S2 S3 156; S9 S5 32; S5 S9 1791; S8 S3 283; S3 S8 316; S6 S8 263; S8 S6 2126
    travel       S1 S5 257; S5 S1 2149; S5 S8 191; S1 S4 166; S9 S3 216; S3 S9 1702; S2 S5 87
    travel       S5 S2 1837; S2 S6 170; S3 S7 142; S7 S3 1084
    nights       45
    limits       4 2 2 3
    from         11
    """)
  expect_sound(world)
}

test "hives are booked on a truck that only comes back on the last night to collect them" {
  world = worlds.parse("""
    yards        7 1 6
    quarantines  S2 12-24; S2 12-22
    contracts    S6 15-21 12 0; S6 34-34 11 2; S3 0-3 4 0; S3 10-12 5 2; S6 2-10 6 0; S6 34-42 5 2
    contracts    S5 23-27 7 1; S6 28-33 4 2
    trucks       2 S1 46 5
    downtime     T0 29-35; T0 34-39; T0 5-6; T0 32-32; T0 27-32; T0 27-29; T0 16-16; T0 8-11
    downtime     T0 28-33; T0 8-11; T0 21-22; T0 20-23
    travel       S4 S3 48; S3 S2 104; S2 S0 40; S0 S1 64; S1 S6 82; S6 S5 125
    nights       47
    limits       2 3 2 0
    moves        1 T0 S2 S6 8,9
    from         3
    """)
  expect_sound(world)
  expect not has_unbooked_hives(world)
}

test "a late hive waits for its trip if other loads count on that to bring their truck" {
  world = worlds.parse("""
    yards        5 9 2
    quarantines  S1 11-15; S1 19-28; S2 27-29
    contracts    S4 26-30 7 0; S6 27-28 4 0; S5 15-22 8 0; S4 23-30 5 0; S6 7-13 1 0
    trucks       3 S2 81 5; 4 S1 28 5
    downtime     T1 19-; T1 19-23; T1 23-26; T0 29-29; T1 20-21; T0 25-25; T0 31-31
    travel       S5 S4 83; S4 S6 135; S6 S0 64; S0 S3 122; S3 S1 75; S1 S2 8
    nights       24
    limits       1 6 3 1
    moves        6 T0 S1 S6 7; 13 T0 S6 S5 7; 14 T0 S1 S5 8,9; 14 T1 S1 S5 10,11,12; 21 T0 S1 S4 13
    from         22
    """)
  expect_sound(world)
}

test "a late hive waits for a trip that other loads count on, where the way back is slow" {
  world = worlds.parse("""
    yards        11 0 7
    quarantines  S0 34-50; S1 16-; S1 15-25; S0 20-26; S0 25-33
    contracts    S6 9-14 11 1; S6 31-37 4 0; S4 32-36 10 2; S5 33-34 11 0; S4 10-16 8 1
    contracts    S3 9-9 11 2; S4 8-12 3 1
    trucks       4 S2 60 38; 7 S1 62 27
    downtime     T1 7-14; T0 33-35; T0 6-10; T0 33-34; T1 9-10; T0 0-6
    travel       S3 S1 71; S7 S8 289; S4 S1 150; S3 S7 100; S7 S3 706; S9 S6 273; S5 S3 130
    travel       S9 S7 96; S1 S8 104; S1 S7 204; S7 S1 1295; S2 S6 97; S5 S7 82; S7 S5 1545
    travel       S4 S6 141; S9 S5 70; S5 S9 594
    nights       1
    limits       1 3 2 0
    moves        5 T1 S2 S3 11,15; 17 T1 S2 S3 12,13,14,17; 21 T1 S3 S0 11,13
    from         22
    """)
  expect_sound(world)
}

test "a late hive doesn't wait for its trip if a sooner one would bring the truck too" {
  world = worlds.parse("""
    yards        3 3 6
    contracts    S4 2-5 12 0; S6 8-10 5 0; S4 2-2 9 0; S3 32-35 12 2; S4 6-8 9 0; S3 27-34 5 0
    contracts    S6 15-19 9 1; S5 5-9 9 1
    trucks       2 S0 43 5
    downtime     T0 4-4; T0 12-17; T0 11-15; T0 0-2; T0 22-23; T0 0-3; T0 25-29; T0 2-4; T0 25-30
    travel       S6 S1 114; S1 S5 95; S5 S4 20; S4 S3 104; S3 S0 60; S0 S2 37
    nights       49
    limits       3 6 0 3
    moves        0 T0 S2 S0 6,7; 0 T0 S0 S1 0; 1 T0 S2 S4 8,9; 1 T0 S1 S4 3,4; 4 T0 S2 S5 10,11
    moves        5 T0 S0 S4 6,7; 5 T0 S0 S4 1,2; 7 T0 S4 S6 8,9; 7 T0 S1 S6 0,5; 8 T0 S4 S1 3,4
    moves        9 T0 S5 S0 10,11; 9 T0 S4 S1 1,2; 10 T0 S4 S0 6,7; 11 T0 S6 S1 8,9
    from         12
    """)
  expect_sound(world)
}

test "hives go after all, if rerouting others frees a truck before their quarantine is over" {
  world = worlds.parse("""
    yards        10 2 6
    quarantines  S1 28-46; S1 3-19; S2 11-15; S0 25-27; S1 30-
    contracts    S6 26-28 3 2; S5 17-23 7 1; S4 23-30 11 0; S6 32-36 6 0; S6 28-32 4 0
    contracts    S3 13-14 10 1; S4 5-6 9 1
    trucks       7 S0 9 5; 3 S0 37 5
    travel       S0 S3 10; S3 S2 76; S2 S1 6; S1 S5 46; S5 S6 120; S6 S4 5
    nights       27
    limits       0 3 2 3
    moves        4 T0 S0 S4 0; 6 T0 S4 S0 0; 12 T1 S1 S3 10,11; 14 T1 S3 S5 10,11
    moves        21 T0 S0 S4 1,2,3,4,5; 22 T0 S2 S4 12,13,14,15,16,17; 23 T0 S5 S1 10,11
    from         27
    """)
  expect_sound(world)
}

test "hives aren't let off for want of a truck that's only busy with others that are" {
  world = worlds.parse("""
    yards        10 7 0
    quarantines  S1 29-32; S2 29-30; S0 5-8
    contracts    S6 8-13 3 0; S4 20-24 5 2
    trucks       2 S2 59 5; 1 S2 4 5
    downtime     T0 10-12; T1 13-18; T0 15-22; T1 13-20; T0 16-22; T1 18-21; T1 19-24; T1 12-12
    downtime     T1 14-18; T0 0-7
    travel       S0 S1 17; S1 S2 23; S2 S3 111; S3 S4 140; S4 S5 130; S5 S6 158
    nights       13
    limits       3 4 3 3
    moves        1 T0 S0 S4 0,1,7,8,9; 4 T0 S4 S6 0,1,7,9; 5 T1 S1 S6 12; 6 T1 S1 S6 13
    from         7
    """)
  expect_sound(world)
}

test "a replan makes the most of hives that stay for some blooms, and leave for a quarantine" {
  world = worlds.parse("""
    yards        2 11 7
    quarantines  S2 7-22; S1 17-32; S0 15-29; S0 11-11
    contracts    S3 9-14 7 0; S3 3-8 11 0; S3 8-8 11 0; S3 8-12 4 2; S3 1-6 10 2; S3 12-18 9 1
    trucks       4 S1 67 5; 7 S0 47 5; 4 S2 43 5
    downtime     T1 1-; T0 12-12; T0 4-; T1 7-10
    travel       S6 S4 131; S4 S2 138; S2 S3 169; S3 S0 4; S0 S1 1; S1 S5 32
    nights       17
    limits       0 7 2 1
    moves        0 T1 S1 S3 2; 2 T0 S1 S3 3,4,5; 2 T0 S1 S3 6,7,8; 2 T0 S0 S3 0,1
    moves        2 T0 S1 S3 9,10,11,12
    from         7
    """)
  expect_sound(world)
}

test "a late hive with a way out can't claim the contract of one that also had to be got out" {
  world = worlds.parse("""
    yards        9 5 7
    quarantines  S0 1-14; S0 6-20; S0 18-23; S1 23-24; S1 26-29
    contracts    S3 13-14 6 2; S6 25-29 5 0; S6 21-21 3 1; S3 35-39 9 0; S3 1-5 10 2; S6 13-18 12 1
    contracts    S4 15-18 7 0; S5 8-16 1 1
    trucks       1 S0 8 5
    downtime     T0 13-15; T0 9-16; T0 10-12; T0 16-18; T0 31-34; T0 12-13; T0 7-13
    travel       S2 S3 36; S3 S5 9; S5 S1 10; S1 S6 33; S6 S0 50; S0 S4 4
    nights       24
    limits       4 5 3 2
    moves        0 T0 S1 S3 9; 0 T0 S1 S3 10; 0 T0 S1 S3 11; 0 T0 S1 S3 12
    moves        2 T0 S0 S3 0,1,2,4,5,7,8; 4 T0 S2 S5 15,16; 5 T0 S3 S1 9; 5 T0 S3 S1 11
    moves        5 T0 S3 S1 12; 8 T0 S0 S4 3; 8 T0 S0 S4 6; 11 T0 S1 S3 9,11,12,13; 17 T0 S4 S6 3
    moves        17 T0 S4 S0 6
    from         19
    """)
  expect_sound(world, is_strict: true)
}

test "a way out through a contract isn't asked of hives that only overstay before a bloom" {
  world = worlds.parse("""
    yards        11 11 11
    quarantines  S2 0-17; S1 10-20; S0 11-21
    contracts    S3 1-9 3 1; S4 14-19 11 0; S5 0-2 2 2; S3 12-20 11 0; S5 20-26 9 1; S4 29-30 10 0
    trucks       5 S0 23 5; 1 S0 37 5
    travel       S1 S2 29; S2 S3 218; S3 S5 37; S5 S4 6; S4 S0 66; S0 S6 48
    nights       7
    limits       1 4 3 3
    moves        0 T0 S1 S5 11,12,13,14,15,16,18,19,21; 3 T1 S2 S0 22,23,24,25,26,28,29,30,31
    moves        10 T0 S1 S2 17,20; 12 T0 S0 S3 1,2,4,7,10,22,24,26,30,31
    from         13
    """)
  expect_sound(world, is_strict: true)
}

// In each of the rest, hives were once evicted and then sent back to their bloom, for ever.
test "a replan ends when two groups take turns to be evicted and sent back" {
  world = worlds.parse("""
    yards        6 0 7
    quarantines  S2 15-21; S0 10-10; S2 7-8; S2 11-11
    contracts    S3 5-10 6 2; S4 2-7 2 0; S3 8-12 6 2
    trucks       2 S0 0 5
    travel       S0 S1 19; S1 S2 42; S2 S3 149; S3 S4 157; S4 S5 149; S5 S6 150
    nights       11
    limits       3 6 0 1
    moves        0 T0 S0 S2 5; 1 T0 S2 S4 6,7; 3 T0 S2 S4 8,9; 4 T0 S2 S3 5,10; 4 T0 S2 S3 11,12
    moves        7 T0 S4 S3 8,9; 7 T0 S4 S3 6,7
    from         8
    """)
  expect_sound(world)
}

test "a replan ends when hives are evicted and sent back in an orchard with seven blooms" {
  world = worlds.parse("""
    yards        2 8 11
    quarantines  S2 34-53; S1 24-40; S0 23-32; S2 10-12; S2 5-7; S1 7-8; S1 6-9; S2 7-7; S2 10-10
    contracts    S3 8-12 12 2; S3 5-10 1 1; S3 3-6 1 2; S3 4-7 5 1; S3 8-13 4 0; S3 2-6 5 0
    contracts    S3 7-12 6 1
    trucks       4 S2 66 5
    travel       S0 S1 49; S1 S2 44; S2 S3 158; S3 S4 130; S4 S5 138; S5 S6 148
    nights       4
    limits       1 7 3 2
    moves        0 T0 S2 S3 10,11,12,13; 1 T0 S2 S3 14,15,16,17; 1 T0 S2 S3 18,19; 6 T0 S1 S3 7,8,9
    from         7
    """)
  expect_sound(world)
}

test "late hives still leave as soon as they can, once a replan has stopped evicting" {
  world = worlds.parse("""
    yards        7 7 11
    quarantines  S1 29-44; S0 14-28; S0 15-; S2 24-26; S2 16-19; S1 24-25; S1 16-18; S2 22-23
    contracts    S6 21-25 3 2; S5 6-14 6 1; S4 15-15 5 1; S3 29-32 11 2; S3 3-7 7 0
    trucks       1 S0 50 5
    downtime     T0 0-3; T0 21-26; T0 15-16; T0 16-17
    travel       S5 S1 101; S1 S4 24; S4 S2 19; S2 S6 25; S6 S0 71; S0 S3 150
    nights       50
    limits       1 5 3 2
    moves        5 T0 S2 S5 20; 6 T0 S0 S3 0,1,2,3; 8 T0 S2 S1 14,15,16,18,19,21,22,23
    moves        12 T0 S2 S0 17,24; 14 T0 S5 S4 20; 14 T0 S1 S4 7,10,11,12,13,14,16,18,19,21
    moves        15 T0 S4 S6 10,13,14,18,19,20,21
    from         16
    """)
  expect_sound(world)
}

test "a replan ends when hives are evicted and sent back, with all three yards quarantined" {
  world = worlds.parse("""
    yards        3 8 1
    quarantines  S1 1-4; S0 6-6; S0 6-6; S1 1-4; S1 8-8; S2 6-8
    contracts    S3 11-17 12 0; S3 2-7 4 0; S3 2-3 3 0; S3 8-14 11 1; S3 4-9 4 0
    trucks       1 S2 81 41; 2 S0 38 50
    downtime     T1 3-4
    travel       S3 S1 28; S1 S3 30; S3 S6 55; S2 S1 7; S3 S7 14; S7 S4 29; S4 S7 306; S7 S8 12
    travel       S8 S7 120; S9 S6 11; S9 S4 15; S2 S4 6; S0 S9 3; S1 S7 17; S7 S1 208; S0 S6 9
    travel       S6 S3 54; S4 S5 45; S5 S4 324
    nights       27
    limits       3 6 3 2
    moves        0 T1 S1 S3 3,4; 0 T1 S1 S3 5,6; 1 T0 S2 S3 11; 1 T1 S0 S3 0,1; 1 T1 S1 S3 7,8
    moves        1 T1 S1 S3 9,10
    from         3
    """)
  expect_sound(world)
}

test "a replan ends when hives are evicted and sent back, with one of two trucks off" {
  world = worlds.parse("""
    yards        8 7 1
    quarantines  S0 2-16; S0 7-; S2 8-8; S2 1-3; S1 5-7
    contracts    S3 12-14 4 2; S3 1-5 3 1; S3 1-3 8 2; S3 8-12 5 2; S3 4-9 6 0
    trucks       1 S0 51 5; 3 S1 69 5
    downtime     T0 3-4
    travel       S0 S1 29; S1 S2 47; S2 S3 134; S3 S4 135; S4 S5 114; S5 S6 158
    nights       7
    limits       4 5 3 0
    moves        0 T0 S1 S3 11; 0 T0 S2 S3 15; 0 T1 S1 S3 8,9,10
    from         3
    """)
  expect_sound(world)
}

test "a replan ends when hives are evicted and sent back, with the only truck off" {
  world = worlds.parse("""
    yards        8 9 10
    quarantines  S2 13-14; S1 8-10; S0 16-19; S1 14-16
    contracts    S3 4-9 12 2; S3 9-10 6 1; S3 10-16 5 1; S3 11-16 2 1; S3 9-17 10 1; S3 5-7 10 2
    trucks       3 S2 14 5
    downtime     T0 8-9
    travel       S5 S6 64; S6 S3 4; S3 S2 181; S2 S1 34; S1 S4 150; S4 S0 24
    nights       21
    limits       1 3 3 2
    moves        0 T0 S1 S2 8; 0 T0 S1 S2 9,10,11; 0 T0 S1 S3 12,13; 0 T0 S0 S3 1,3,4,5,6,7
    moves        1 T0 S2 S3 17,18,19; 1 T0 S3 S6 1,3,4,5,6,7,12; 2 T0 S1 S3 14,15,16
    moves        3 T0 S2 S3 8,20; 3 T0 S2 S3 21,22,23; 4 T0 S2 S3 9,10,11; 4 T0 S2 S3 24,25,26
    moves        6 T0 S3 S1 10,11,13,14,17,23,25,26
    from         8
    """)
  expect_sound(world)
}

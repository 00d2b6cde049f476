// Seasons that once showed a fault.
import ./makers { crowded, replanned, with_downtime, with_much_downtime }
import ./printouts { has_unbooked_hives }
import ./replay { expect_sound }
import ./upsets { Upset }

// In the first, a move to a nearer yard leaves the truck too far off to fit in the delivery.
test "downtime can leave trips that fit alone but not together, though in few seasons" {
  world = with_downtime(:straight_road, none, each(5693, 13530))
  expect_sound(world)
  expect has_unbooked_hives(world)
}

test "and so do those that once showed a slip in planning around it" {
  expect_sound(with_downtime(:network, :news, 9572))
  expect_sound(with_downtime(:straight_road, none, each(5213, 9804)))
}

test "a late hive waits for its trip if other loads count on that to bring their truck" {
  expect_sound(with_downtime(:straight_road, :news, 24983))
  expect_sound(with_downtime(:network, :careless_crew, 22821))
}

test "trips that spoil each other may do so only in some places in their nights" {
  (upset, seed): (Upset?, u64) = each((none, 23456), (none, 28668), (:news, 16155), (:news, 31353))
  world = with_much_downtime(:straight_road, upset, seed)
  expect_sound(world)
  expect has_unbooked_hives(world)
}

test "a delivery may be what gives a truck the time to collect, by speeding up another load" {
  expect_sound(with_downtime(:stepping_stones, :news, 25541))
}

test "or by leaving it there for downtime that ends just in time" {
  expect_sound(with_downtime(:network, :news, 48045))
  world = with_much_downtime(:straight_road, :nothing_new, 3886)
  expect_sound(world)
  expect not has_unbooked_hives(world)
}

test "a late hive doesn't wait for its trip if a sooner one would bring the truck too" {
  expect_sound(with_much_downtime(:straight_road, :nothing_new, 15690))
}

test "hives go after all, if rerouting others frees a truck before their quarantine is over" {
  expect_sound(replanned(:straight_road, :news, 2143))
}

test "hives aren't let off for want of a truck that's only busy with others that are" {
  expect_sound(with_much_downtime(:stepping_stones, :careless_crew, 15957))
}

test "even of those that stay for some blooms, and then leave before their quarantine" {
  expect_sound(crowded(:news, 100652))
}

test "a way out through a contract isn't asked of hives that a later plan left late" {
  expect_sound(with_downtime(:straight_road, :careless_crew, 123), is_strict: true)
  expect_sound(replanned(:straight_road, :careless_crew, 2750), is_strict: true)
}

// Makes random seasons that are harder than the plain drawn ones. A replan's past comes from the
// program's own plan, so a seed may give another season after any change to the search.
import ./printouts { loads_for }
import ./upsets { Upset }
import ./worlds { Job, Terrain, World, yard_count }

// A replan from some night of a drawn season.
pub fn replanned(terrain: Terrain, upset: Upset, seed: u64) -> World {
  world = worlds.draw(terrain, seed)
  upsets.after(world, loads_for(world), upset, seed)
}

// With no upset it's a fresh plan. A replan has the outages that were planned for, and new ones.
pub fn with_downtime(terrain: Terrain, upset: Upset?, seed: u64) -> World {
  world = worlds.with_outages(worlds.draw(terrain, seed), seed)
  kind = upset else return world
  upsets.after(
    if kind is :nothing_new { world } else { worlds.with_outages(world, ~seed) },
    loads_for(world),
    kind,
    seed,
  )
}

// The drives are long, and the one or two trucks are often off the road. So it matters where each
// trip leaves them.
pub fn with_much_downtime(terrain: Terrain, upset: Upset?, seed: u64) -> World {
  var world = worlds.draw(terrain, seed)
  world.vehicles.truncate(1 + Int(seed % 2))
  planned = loads_for(world)
  for salt in 1..=3 { world = worlds.with_outages(world, seed ^ (u64(salt) << 32)) }
  world.outages.retain(off => off.last is not none)
  upsets.after(world, planned, upset else return world, seed)
}

// Every bloom is in one orchard, so that several overlap there.
pub fn crowded(upset: Upset, seed: u64) -> World {
  var world = worlds.draw(:straight_road, seed)
  for edit job in world.jobs {
    job = Job {
      ..job,
      orchard: yard_count,
      first: job.first / 3 + 1,
      last: job.first / 3 + 1 + job.last - job.first,
    }
  }

  if seed % 2 == 0 { world = worlds.with_outages(world, seed) }
  upsets.after(world, loads_for(world), upset, seed)
}

// Driving times between places, which are numbered from 0.
import graph

pub data Road { from: Int, to: Int, minutes: u32 }

// The quickest ways out of each place where trucks stop.
pub type Roads { paths_from: List<graph.ShortestPaths> }

// Trucks stop at the first `stop_count` places, and the rest are junctions. A road takes as long
// on the way back, unless that direction is listed too.
pub fn Roads.new(stop_count: Size, place_count: Size, listed: [Road]) -> Roads {
  directions = Set.of(listed.map(road => (road.from, road.to)))
  var roads = copy listed
  for road in listed {
    if not directions.has((road.to, road.from)) {
      roads.push(Road { ..road, from: road.to, to: road.from })
    }
  }

  network = graph.Network.from_edges(place_count, roads.map(road => (road.from, road.to)))
    else panic("every road joins two of the places")
  minutes = roads.map(road => road.minutes)
  Roads { paths_from: List.filled_by(stop_count, stop => network.shortest_paths([stop], minutes)) }
}

// This is none if no roads lead there. A detour is never quicker, which the trucks' schedules rely
// on when a trip is canceled.
pub fn Roads.minutes(self, from: Size, to: Size) -> Int? { @paths_from[from].cost(to) }

// The places that the quickest way passes, without its two ends.
pub fn Roads.passed(self, from: Size, to: Size) -> List<Int>? {
  path = try @paths_from[from].path(to)
  path.nodes.map(place => Int(place)).filter(place => place != from and place != to)
}

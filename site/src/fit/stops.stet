// Chooses the points of an edge at which a segment may end.
import ../geometry/vector { Vector }
import ./rail { Rail }

// A curve has to pass a stop in its `direction`, so that it meets the next one smoothly. A corner
// has none.
pub data Stop { index: Int, direction: Vector? }

// Every corner is a stop. The others keep clear of the corners, or the search would save no points
// and blunt each corner by as much as the tolerance allows.
pub fn stops(rail: Rail, tolerance: F64) -> List<Stop> {
  corners = rail.corners()
  var found = List<Stop>(), next = 0
  for index, distance in rail.distances {
    while next < corners.size and corners[next] < index { next += 1 }
    at = if index == rail.last() { 0 } else { index }
    if corners.get(next) == index or (at == 0 and corners.first() == 0) {
      found.push(Stop { index, direction: none })
      continue
    }

    room = room_at(rail, corners, next, distance)
    since = distance - (found.last().map(stop => rail.distances[stop.index]) else 0.0)
    if at == 0 or (room > 1.5 * tolerance and since >= tolerance / 2.0) {
      found.push(Stop { index, direction: rail.direction_at(index, room) })
    }
  }

  found
}

// How far it is to the nearest corner, given which is the next one.
fn room_at(rail: Rail, corners: [Int], next: Int, distance: F64) -> F64 {
  length = rail.distances[rail.last()]
  if corners.is_empty() { return length / 4.0 }
  behind = distance - rail.distances[corners[(next - 1).floor_mod(corners.size)]]
  ahead = rail.distances[corners[next % corners.size]] - distance
  min(behind.floor_mod(length), ahead.floor_mod(length))
}

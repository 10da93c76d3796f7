// An edge that's measured along its length, so that its corners and its directions can be found.
import ../geometry/vector { Vector }
import ../outline/contour { Edge }

// A corner turns by at least this many radians, within this many pixels on each side.
const least_corner_turn = 0.5
const corner_reach = 0.5

// A direction is taken from a chord that's long enough to average out the grid, and that sags from
// the edge by no more than this.
const longest_chord_reach = 6.0
const most_chord_sag = 0.2

pub type Rail { pub readonly places: List<Vector>, pub readonly distances: List<F64> }

pub fn Rail.new(edge: Edge) -> Rail {
  places = edge.map(point => point.place())
  var distances: List<F64> = [0.0]
  for i in 1..places.size {
    distances.push(distances[i - 1] + places[i - 1].distance_to(places[i]))
  }

  Rail { places, distances }
}

pub fn Rail.last(self) -> Int { @places.size - 1 }

// The place that's this far along. The rail is a loop, so any distance will do.
pub fn Rail.place_at(self, distance: F64) -> Vector {
  along = distance.floor_mod(@distances[@last()])
  after = @distances.partition_point(it => it <= along).clamp(1, @last())
  share = (along - @distances[after - 1]) / (@distances[after] - @distances[after - 1])
  @places[after - 1] + (@places[after] - @places[after - 1]) * share
}

// The indexes of the corners, in order. The last point is the first again, and is left out.
pub fn Rail.corners(self) -> List<Int> {
  var found = List<Int>()
  for i in 0..@last() {
    if @turn_at(i) < least_corner_turn { continue }
    if found.last() is some(before) and @distances[i] - @distances[before] < corner_reach {
      if @turn_at(i) > @turn_at(before) { found[found.size - 1] = i }
    } else {
      found.push(i)
    }
  }

  found
}

fn Rail.turn_at(self, index: Int) -> F64 {
  before = @places[index] - @place_at(@distances[index] - corner_reach)
  after = @place_at(@distances[index] + corner_reach) - @places[index]
  before.cross(after).atan2(before.dot(after)).abs()
}

// The edge's direction at a point, judging by no more than `room` pixels on each side.
pub fn Rail.direction_at(self, index: Int, room: F64) -> Vector {
  var reach = min(room, longest_chord_reach)
  loop {
    (behind, ahead) = (@place_at(@distances[index] - reach), @place_at(@distances[index] + reach))
    if @places[index].distance_to_line(behind, ahead) <= most_chord_sag {
      return (ahead - behind).unit()
    }

    reach /= 2.0
  }
}

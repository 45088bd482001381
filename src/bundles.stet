// A reading, with all that a worker needs to judge it. No code can make a Bundle that breaks its
// claims, or change one.
import bytes { Bytes }
import ./neighbors { Neighbor }
import ./stations { StationId }
import ./units { Distance, Hour, Hundredths, Reading }
import ./weights { Weight }

pub type NeighborCount = Int where 1 <= it < stations.max_stations
pub type Tolerance = Hundredths where it >= 0

// What the operator configures.
pub data Rules { radius: Distance, min_neighbors: NeighborCount, tolerance: Tolerance }
pub Rules is Bytes

pub data StationHour { station: StationId, hour: Hour }
pub StationHour is Bytes

pub type Bundle {
  pub readonly subject: StationHour,
  pub readonly reading: Reading,
  pub readonly rules: Rules,  // As they were when it was released.
  pub readonly neighbors: List<Neighbor>,
  pub readonly weights: List<Weight>,
  pub readonly estimate: Reading,
}
  // **Enough neighbors.** They're all in range, and the station isn't one of them.
  claim @neighbors.size >= @rules.min_neighbors
  claim every neighbor in @neighbors {
    neighbor.station != @subject.station and neighbor.distance <= @rules.radius
  }

  // **A fair estimate.** The weights are positive and sum to one, and the estimate is neither below
  // every neighbor's reading nor above every one.
  claim @weights.size == @neighbors.size and @weights.sum() == weights.whole
  claim every weight in @weights { weight > 0 }
  claim any neighbor in @neighbors { neighbor.reading <= @estimate }
  claim any neighbor in @neighbors { neighbor.reading >= @estimate }

pub Bundle is Bytes

// Returns none if there are too few neighbors.
pub fn Bundle.of(
  subject: StationHour,
  reading: Reading,
  rules: Rules,
  take found: List<Neighbor>,
) -> Bundle? {
  proved require found.size <= stations.max_stations
  proved require every neighbor in found {
    neighbor.station != subject.station and neighbor.distance <= rules.radius
  }

  claim (result is none) == (found.size < rules.min_neighbors)
  claim if result is some(bundle) {
    bundle.subject == subject
      and bundle.reading == reading
      and bundle.rules == rules
      and bundle.neighbors == found
  }

  if found.size < rules.min_neighbors { return none }
  shares = weights.inverse_distance(found.map(neighbor => neighbor.distance))
  estimate = weights.mean(found.map(neighbor => neighbor.reading), shares)
  Bundle { subject, reading, rules, neighbors: found, weights: shares, estimate }
}

// Whether the reading is too far from its estimate to be published as good.
pub fn Bundle.strays(self) -> Bool {
  claim result == not (@estimate - @rules.tolerance <= @reading <= @estimate + @rules.tolerance)

  (@reading - @estimate).abs() > @rules.tolerance
}

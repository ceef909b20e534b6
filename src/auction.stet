// Matches drones to places by Bertsekas's auction algorithm, with ε-scaling.
//
// It minimizes the sum of the squared distances. With that matching, drones that fly straight and
// in step never come closer than 1 / √2 of their formations' spacing (Turpin, Michael and Kumar,
// 2014), so few of them need a delay or a detour.
import ./flight { max_drones }
import ./space { Lane, Point }

// An auction ends within one ε for each bidder of the best total. Costs are multiplied by more than
// the number of bidders, so the last auction, whose ε is 1, finds the best one exactly.
const cost_scale = 4096
const epsilon_divisor = 6

expect cost_scale > max_drones

// Prices differ by at most a few times the largest cost, which is under 2^60.
type Price = Int where 0 <= it <= 1 << 62

type Market {
  xs: List<Lane>,
  ys: List<Lane>,
  zs: List<Lane>,
  prices: List<Price>,
  totals: List<Int>,  // Scratch space, for what each place would cost the current bidder.
}

// Returns the index of a place for each drone. No place is given twice.
pub fn assign(drones: [Point], places: [Point]) -> List<Size> {
  require drones.size == places.size, 1 <= drones.size <= max_drones

  if drones.size == 1 { return [0] }
  var market = Market {
    xs: places.map(place => Lane(place.x)),
    ys: places.map(place => Lane(place.y)),
    zs: places.map(place => Lane(place.z)),
    prices: List.filled(places.size, Price(0)),
    totals: List.filled(places.size, 0),
  }

  var epsilon = cost_scale * drones.sum(drone => drone.distance_squared(places[0]) / drones.size)
    + cost_scale * places.sum(place => place.distance_squared(places[0]) / places.size)
  loop {
    epsilon = max(epsilon / epsilon_divisor, 1)
    won = market.hold_auction(drones, epsilon)
    if epsilon == 1 { return won }
  }
}

// Each auction starts with no place sold, and with the prices that the last one reached.
fn Market.hold_auction(edit self, drones: [Point], epsilon: Int) -> List<Size> {
  lowest = @prices.min() else panic("there are places")
  for edit price in @prices { price -= lowest }

  var holders = List<Size?>.filled(drones.size, none), won = List.filled(drones.size, Size(0))
  for newcomer in 0..drones.size {
    var bidder: Size = newcomer
    loop {
      (place, advantage) = @best_place(drones[bidder])
      @prices[place] += advantage + epsilon
      won[bidder] = place
      bidder = replace(edit holders[place], bidder) else break
    }
  }

  won
}

// Returns the place that's cheapest for a drone, and how much more the next cheapest would cost.
simd fn Market.best_place(edit self, drone: Point) -> (Size, Int) {
  count = @prices.size
  xs = @xs[..count]
  ys = @ys[..count]
  zs = @zs[..count]
  edit totals = @totals[..count]

  var best = Int.max_value()
  for i in 0..count {
    dx = Int(xs[i] - i32(drone.x))
    dy = Int(ys[i] - i32(drone.y))
    dz = Int(zs[i] - i32(drone.z))
    total = (dx * dx + dy * dy + dz * dz) * cost_scale + @prices[i]
    totals[i] = total
    best = min(best, total)
  }

  place = totals.find(best) else panic("the lowest total is one of them")
  totals[place] = Int.max_value()
  var second = Int.max_value()
  for total in totals { second = min(second, total) }
  (place, second - best)
}

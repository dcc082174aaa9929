// The order in which a machine draws one pen's lines, and where it starts each of them.

import ./chains { Chain, Leg }
import ./nearest { Finder }
import ./plane { Point }

// Where a chain can be started: at the beginning of one of its legs, or at its end, going backward.
data Start { chain: Size, entry: Entry }
type Entry = leg(Size) | end

// Returns all the legs, a chain at a time, and always takes the chain that can be started nearest
// to the machine. `points` says where each place is. The machine is left where the last leg ends.
pub fn nearest_first(
  chains: [Chain],
  points: [Point],
  keep_direction: Bool,
  edit machine: Point,
) -> List<Leg> {
  starts = starts_of(chains, keep_direction)
  var finder = Finder.new(starts.map(start => points[start.place(chains)]))
  var route = List<Leg>(), is_drawn = List.filled(chains.size, false), left = chains.size
  while left > 0 {
    start = starts[finder.take_nearest(machine) else panic("every chain has a start")]
    if is_drawn[start.chain] { continue }
    is_drawn[start.chain] = true
    left -= 1
    route.append(start.legs(chains))
    machine = points[route[route.size - 1].to]
  }

  route
}

fn starts_of(chains: [Chain], keep_direction: Bool) -> List<Start> {
  var starts = List<Start>()
  for chain, legs in chains {
    if legs[0].from == legs[legs.size - 1].to {
      for at in 0..legs.size { starts.push(Start { chain, entry: :leg(at) }) }
    } else {
      starts.push(Start { chain, entry: :leg(0) })
      if not keep_direction { starts.push(Start { chain, entry: :end }) }
    }
  }

  starts
}

fn Start.place(self, chains: [Chain]) -> Size {
  legs = chains[@chain]
  match @entry {
    :leg(at) => legs[at].from
    :end => legs[legs.size - 1].to
  }
}

fn Start.legs(self, chains: [Chain]) -> List<Leg> {
  legs = chains[@chain]
  match @entry {
    :leg(at) => legs[at..] + legs[..at]
    :end => legs.reversed().map(leg => leg.reversed())
  }
}

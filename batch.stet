// All the moves that one pen draws, gathered so that they can be drawn in another order.

import ./chains { Edge, Leg, fewest_chains }
import ./exact { Circle, Move, Position }
import ./places { Places }
import ./plane { Point, Projector }
import ./route { nearest_first }

pub type Batch<Pen: Owned> {
  pub readonly pen: Pen,
  places: Places,
  moves: List<Move>,
  edges: List<Edge>,  // For each move, the places that it goes from and to.
}

pub fn Batch.new(take pen: Pen) -> Batch<Pen> {
  Batch { pen, places: Places.new(), moves: [], edges: [] }
}

// Adds moves that follow one another, and takes `position` from their start to their end.
pub fn Batch.add(edit self, circle: Circle, edit position: Position, moves: [Move]) {
  var from = @places.number(position)
  for move in moves {
    position = circle.moved(position, move)
    to = @places.number(position)
    @moves.push(move)
    @edges.push(Edge { from, to })
    from = to
  }
}

// The moves in the order to plot them. The machine is left where the last one ends.
pub fn Batch.route(
  self,
  keep_direction: Bool,
  edit projector: Projector,
  edit machine: Point,
) -> List<Leg> {
  points = List.filled_by(@places.count(), place => projector.point(@places.position(place)))
  chains = fewest_chains(points.size, @edges, keep_direction)
  nearest_first(chains, points, keep_direction, edit machine)
}

// The move that a leg stands for, with its start.
pub fn Batch.move_along(self, circle: Circle, leg: Leg) -> (Position, Move) {
  (edge, move) = (@edges[leg.edge], @moves[leg.edge])
  start = @places.position(edge.from)
  if leg.from == edge.from { return (start, move) }
  (circle.moved(start, move), Move { direction: move.direction, steps: -move.steps })
}

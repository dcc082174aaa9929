// All the moves that one pen draws, gathered so that they can be drawn in another order.

import ./chains { Edge, Leg, fewest_chains }
import ./exact { Circle, Move, Position }
import ./places { Places }
import ./plane { Point, Projector }
import ./route { nearest_first }
import ./proofs/rulers { is_ruler, measure, reading }
import ./proofs/trail { Ends, segments_of, times_drawn }

pub type Batch<Pen: Owned> {
  pub readonly pen: Pen,
  places: Places,
  moves: List<Move>,
  edges: List<Edge>,  // For each move, the places that it goes from and to.
  pub readonly pieces: ProofOnly<List<(Position, Move)>>,  // Each move, with its start.
}
  claim @moves.size == @pieces.size
    and @edges.size == @pieces.size
    and every at in 0..@pieces.size {
      @edges[at].from < @places.all.size
        and @pieces[at].0 == @places.all[@edges[at].from]
        and @pieces[at].1 == @moves[at]
    }

pub spec fn Batch.is_on(self, circle: Circle) -> Bool {
  every piece in @pieces { circle.can_make(piece.0, piece.1) and piece.1.steps != 0 }
}

pub spec fn has_ends(piece: (Position, Move), ruler: [Int], ends: Ends) -> Bool {
  from = measure(ruler, piece.0.terms)
  ends.fit(from, from + piece.1.steps * reading(ruler, piece.1.direction))
}

// How often the batch has the move with these ends.
pub spec fn Batch.times(self, ruler: [Int], ends: Ends) -> Int {
  @pieces.count(piece => has_ends(piece, ruler, ends))
}

pub spec fn Batch.has_at(self, edge: Int, ruler: [Int], ends: Ends) -> Bool {
  0 <= edge < @pieces.size and has_ends(@pieces[edge], ruler, ends)
}

pub spec fn Batch.times_along(self, route: [Leg], ruler: [Int], ends: Ends) -> Int {
  route.count(leg => @has_at(leg.edge, ruler, ends))
}

pub spec fn Batch.is_forward(self, leg: Leg) -> Bool {
  leg.edge < @edges.size and leg.from == @edges[leg.edge].from
}

pub spec fn Batch.keeps_direction(self, route: [Leg]) -> Bool {
  every leg in route { @is_forward(leg) }
}

pub fn Batch.new(take pen: Pen) -> Batch<Pen> {
  claim identical(result.pen, old pen) and result.pieces.size == 0

  Batch { pen, places: Places.new(), moves: [], edges: [], pieces: proof_only([]) }
}

// Adds moves that follow one another, and takes `position` from their start to their end.
pub fn Batch.add(edit self, circle: Circle, edit position: Position, moves: [Move]) {
  spec fits_circle = (old self).is_on(circle)
    and circle.is_standard((old position).terms)
    and every move in moves { move.direction < circle.divisions and move.steps != 0 }
  claim identical(@pen, old @pen)
  claim if fits_circle { @is_on(circle) and circle.is_standard(position.terms) }
  claim every ruler: List<Int> {
    if is_ruler(ruler, circle.divisions) {
      measure(ruler, position.terms) == measure(ruler, (old position).terms) + measure(ruler, moves)
    }
  }

  claim every ruler: List<Int>, ends: Ends {
    if is_ruler(ruler, circle.divisions) {
      added = segments_of(ruler, true, measure(ruler, (old position).terms), moves)
      @times(ruler, ends) == (old self).times(ruler, ends) + times_drawn(added, ends)
    }
  }

  var from = @places.number(position)
  for done, move in moves {
    invariant if fits_circle { @is_on(circle) and circle.is_standard(position.terms) }
    invariant from < @places.all.size and @places.all[from] == position
    invariant every ruler: List<Int> {
      if is_ruler(ruler, circle.divisions) {
        measure(ruler, position.terms)
          == measure(ruler, (old position).terms) + measure(ruler, moves[..done])
      }
    }

    invariant every ruler: List<Int>, ends: Ends {
      if is_ruler(ruler, circle.divisions) {
        added = segments_of(ruler, true, measure(ruler, (old position).terms), moves[..done])
        @times(ruler, ends) == (old self).times(ruler, ends) + times_drawn(added, ends)
      }
    }

    @pieces = proof_only(@pieces + [(position, move)])
    position = circle.moved(position, move)
    to = @places.number(position)
    @moves.push(move)
    @edges.push(Edge { from, to })
    from = to
  }
}

// The moves in the order to plot them. The machine is left where the last one ends.
pub fn Batch.route(
  self,
  keep_direction: Bool,
  edit projector: Projector,
  edit machine: Point,
) -> List<Leg> {
  claim every leg in result { leg.edge < @pieces.size }
  claim if keep_direction { @keeps_direction(result) }
  claim every ruler: List<Int>, ends: Ends {
    @times_along(result, ruler, ends) == @times(ruler, ends)
  }

  points = List.filled_by(@places.count(), place => projector.point(@places.position(place)))
  chains = fewest_chains(points.size, @edges, keep_direction)
  route = nearest_first(chains, points, keep_direction, edit machine)

  // The searches aren't proved, so the claims rest on this check of their answer.
  if not is_route_of(route, @edges, keep_direction) { panic("a route has each move once") }
  prove every ruler: List<Int>, ends: Ends {
    @times_along(route, ruler, ends) == @times(ruler, ends)
  } by {
    order_is_ignored(self, route, ruler, ends)
  }

  route
}

fn is_route_of(route: [Leg], edges: [Edge], keep_direction: Bool) -> Bool {
  claim if result { has_each_once(route, edges.size) }

  route.map(leg => Int(leg.edge)).sorted() == List.filled_by(edges.size, number => number)
    and (not keep_direction or route.all(leg => leg.from == edges[leg.edge].from))
}

// The move that a leg stands for, with its start.
pub fn Batch.move_along(self, circle: Circle, leg: Leg) -> (Position, Move) {
  claim if @is_on(circle) { circle.can_make(result.0, result.1) and result.1.steps != 0 }
  claim every ruler: List<Int>, ends: Ends {
    if is_ruler(ruler, circle.divisions) and (not ends.is_directed or @is_forward(leg)) {
      has_ends(result, ruler, ends) == @has_at(leg.edge, ruler, ends)
    }
  }

  (edge, move) = (@edges[leg.edge], @moves[leg.edge])
  start = @places.position(edge.from)
  if leg.from == edge.from { return (start, move) }
  (circle.moved(start, move), Move { direction: move.direction, steps: -move.steps })
}

spec fn has_each_once(route: [Leg], count: Int) -> Bool {
  is_permutation(route.map(leg => Int(leg.edge)), range_list(0, count))
}

proof fn order_is_ignored<Pen: Owned>(batch: Batch<Pen>, route: [Leg], ruler: [Int], ends: Ends) {
  require has_each_once(route, batch.pieces.size)
  claim batch.times_along(route, ruler, ends) == batch.times(ruler, ends)

  spec numbers = route.map(leg => Int(leg.edge))
  spec all = range_list(0, batch.pieces.size)
  permutation_sum(numbers, all, edge => Int(batch.has_at(edge, ruler, ends)))

  // A count is a sum of ones, so the sum in the order drawn is the count of the pieces.
  prove batch.times(ruler, ends) == all.sum(edge => Int(batch.has_at(edge, ruler, ends)))
}

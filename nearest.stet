// Hands out points one at a time, always the nearest that's left. It's a k-d tree, which halves the
// rectangle around its points until all that are in one part are equal.

import ./plane { Bounds, Point, bounds_of }
import ./slanted { Slanted }

pub type Finder {
  numbers: List<Size>,  // The points' numbers, with those of each leaf side by side.
  nodes: List<Node>,    // The root is first.
}

type Node {
  parent: Size?,
  contents: Contents,
  bounds: Bounds?,  // Around the points that are left, or none if they've all been taken.
  slanted: Box<Slanted>? = none,  // Around all the points that it began with, if those were many.
  last_search: Search? = none,
}

// A leaf has the numbers from one index up to another.
type Contents = leaf(Size, Size) | halves(Size, Size)

// A node had no point nearer to `from` than this, and taking points can't change that. If many
// lines end in or near one place, as spokes do, it saves looking all round that place for each.
data Search { from: Point, at_least: F64 }

// With fewer points, it's as quick to look at each as to fit a slanted rectangle.
const many_points = 16

// Reusing a search from another place costs time, so it has to promise a bound that's off by this
// many times less. Anything from 1 to 16 does about as well. With 0, scattered dashes take 12% more
// work, and with 64, wheels of spokes take 30% more. Changing it can change how a tie goes.
const least_gain = 4.0

data Best { leaf: Size?, distance: F64 }

// The points are numbered from 0, in this order.
pub fn Finder.new(take points: List<Point>) -> Finder {
  var finder = Finder { numbers: List.filled_by(points.size, number => number), nodes: [] }
  if not points.is_empty() { _ = finder.add_node(none, edit points, 0, points.size) }
  finder
}

// Makes a node for the points from `start` up to `end`, and keeps them in step with their numbers.
fn Finder.add_node(edit self, parent: Size?, edit points: [Point], start: Size, end: Size) -> Size {
  node = @nodes.size
  bounds = bounds_of(points[start..end])
  @nodes.push(Node { parent, contents: :leaf(start, end), bounds })
  if bounds.min == bounds.max { return node }

  if end - start >= many_points {
    @nodes[node].slanted = Box.of(slanted_around(points[start..end], bounds))
  }

  var middle = start
  for at in start..end {
    if is_in_lower_half(points[at], bounds) {
      points.swap(at, middle)
      @numbers.swap(at, middle)
      middle += 1
    }
  }

  // allow(may-not-terminate): each half has fewer points. It's also half as long, so with floats up
  // to the limit of travel, the tree is a few hundred levels deep at worst.
  lower = @add_node(node, edit points, start, middle)
  upper = @add_node(node, edit points, middle, end)
  @nodes[node].contents = :halves(lower, upper)
  node
}

// Where a point is along the longer side of a rectangle.
fn lengthwise(point: Point, bounds: Bounds) -> F64 {
  if bounds.width() > bounds.height() { point.x } else { point.y }
}

// The halfway mark may be rounded to either edge, and even then each half gets the points on its
// own edge.
fn is_in_lower_half(point: Point, bounds: Bounds) -> Bool {
  (low, high) = (lengthwise(bounds.min, bounds), lengthwise(bounds.max, bounds))
  place = lengthwise(point, bounds)
  place == low or place < (low + high) / 2.0
}

fn slanted_around(points: [Point], bounds: Bounds) -> Slanted {
  from = points.min_by(point => lengthwise(point, bounds)) else panic("a node has points")
  to = points.max_by(point => lengthwise(point, bounds)) else panic("a node has points")
  Slanted.around(points, from, to)
}

// Removes a point that's nearest to `from`, and returns its number, or none if no point is left.
pub fn Finder.take_nearest(edit self, from: Point) -> Size? {
  if @nodes.is_empty() { return none }
  var best = Best { leaf: none, distance: F64.infinity() }
  _ = @search(0, from, @nodes[0].least_distance(from), edit best)
  @take_from(try best.leaf)
}

// None of the node's points is nearer than this. For a leaf, it's exact. Searches spend most of
// their time here, so it's inline, and so are the two that it calls.
inline fn Node.least_distance(self, from: Point) -> F64 {
  bounds = @bounds else return F64.infinity()
  match @last_search {
    some(search) => search.least_distance(from, bounds, @slanted)
    none => least_by_shape(from, bounds, @slanted)
  }
}

// The distance to the farther of a node's two rectangles. It's 0 just if the upright one is around
// `from`. Only one node at each depth is, so it's quicker to look in that one than to bound it.
inline fn least_by_shape(from: Point, bounds: Bounds, slanted: Box<Slanted>?) -> F64 {
  upright = bounds.distance_from(from)
  if upright > 0.0 and slanted is some(rectangle) {
    max(upright, rectangle.least_distance(from))
  } else {
    upright
  }
}

// The least distance of a node that has had this search. From the same place, the search's answer
// stands. From another, some of it is lost to the move, and the node's shape may tell more.
inline fn Search.least_distance(self, from: Point, bounds: Bounds, slanted: Box<Slanted>?) -> F64 {
  if from == @from { return @at_least }
  by_shape = least_by_shape(from, bounds, slanted)
  if by_shape > 0.0 and slanted is some(rectangle) and @is_worth_reusing(from, rectangle) {
    max(by_shape, rectangle.least_distance_after_move(@from, @at_least, from))
  } else {
    by_shape
  }
}

// The slanted rectangle alone can be off by its thickness. A search from another place can be off
// by about the rectangle's length times the move, over the distance.
fn Search.is_worth_reusing(self, from: Point, slanted: Slanted) -> Bool {
  moved = (from.x - @from.x).abs() + (from.y - @from.y).abs()
  (length, thickness) = (slanted.bounds.width(), slanted.bounds.height())
  least_gain * moved * length < @at_least * thickness
}

// Looks in a node for a leaf that's nearer than the best so far, which it then replaces. `at_least`
// is the node's least distance from `from`, which the caller has already worked out.
//
// Returns a distance that none of the node's points is nearer than. For a leaf, or a node that's
// too far to look in, that's just `at_least`. Otherwise it comes from the two halves, and is kept
// for the next search.
fn Finder.search(edit self, node: Size, from: Point, at_least: F64, edit best: Best) -> F64 {
  if at_least >= best.distance { return at_least }
  :halves(lower, upper) = @nodes[node].contents else {
    best = Best { leaf: node, distance: at_least }
    return at_least
  }

  var near = (lower, @nodes[lower].least_distance(from))
  var far = (upper, @nodes[upper].least_distance(from))
  if far.1 < near.1 { swap(edit near, edit far) }

  // allow(may-not-terminate): it goes down the tree.
  in_near = @search(near.0, from, near.1, edit best)
  in_far = @search(far.0, from, far.1, edit best)
  @nodes[node].last_search = Search { from, at_least: min(in_near, in_far) }
  min(in_near, in_far)
}

fn Finder.take_from(edit self, leaf: Size) -> Size {
  :leaf(start, end) = @nodes[leaf].contents else panic("a search ends at a leaf")
  @nodes[leaf].contents = :leaf(start + 1, end)
  if start + 1 == end {
    @nodes[leaf].bounds = none
    @shrink_above(leaf)
  }

  @numbers[start]
}

fn Finder.shrink_above(edit self, leaf: Size) {
  var node = leaf
  while @nodes[node].parent is some(parent) {
    :halves(lower, upper) = @nodes[parent].contents else panic("a parent has two halves")
    bounds = match (@nodes[lower].bounds, @nodes[upper].bounds) {
      (some(one), some(other)) => some(one.union(other))
      (one, other) => one else other
    }

    if bounds == @nodes[parent].bounds { return }
    @nodes[parent].bounds = bounds
    node = parent
  }
}

// Finds a pen's item in a list that has at most one for each pen.
//
// A pen may hold a float, so it can't be a map's key, and can only be compared with `==`. There are
// two ways to find one, which take the same arguments and give the same answer. `search_for` tries
// each item in turn. `Rounds.find` guesses first, and has to keep a history to guess from.

// The place of the pen's item, or the size of the list if it has none.
pub fn search_for<Pen: Equal, Item>(
  pen: Pen,
  items: [Item],
  pen_of: pure fn(Item) -> read Pen,
) -> Size {
  items.find_where(item => pen_of(item) == pen) else items.size
}

// Drawings with many pens tend to go round them. So after a search, this guesses that the pens
// which followed that one before will follow it again. A guess is always checked. Here a pen is
// named by its place.
pub type Rounds {
  order: List<Size>,                // The pens that were found, with none twice in a row.
  next: Size,                       // Where the next guess is in that order.
  searches: Map<Size, List<Size>>,  // For each pen, the order's size after each search for it.
}

// A pen can come several times in a round, as when a gradient goes there and back. So this many of
// its latest searches are considered, and the guesses follow the one that was led up to most alike.
const searches_considered = 8

pub fn Rounds.new() -> Rounds { Rounds { order: [], next: 0, searches: Map() } }

// The place of the pen's item, or the size of the list if it has none. The guesses are only good if
// each call is given the same list, with a missing item added at its end.
pub fn Rounds.find<Pen: Equal, Item>(
  edit self,
  pen: Pen,
  items: [Item],
  pen_of: pure fn(Item) -> read Pen,
) -> Size {
  claim result <= items.size
  claim if result < items.size {
    pen_of(items[result]) == pen
  } else {
    not items.any(item => pen_of(item) == pen)
  }

  if @order.last() is some(same) and same < items.size and pen_of(items[same]) == pen {
    return same
  }

  if @order.get(@next) is some(guess) and guess < items.size and pen_of(items[guess]) == pen {
    @order.push(guess)
    @next += 1
    return guess
  }

  // A pen that isn't equal to itself gets a new item each time, so it would search ever more in
  // vain.
  if pen != pen { return items.size }
  found = search_for(pen, items, pen_of)
  @note_search(found)
  found
}

fn Rounds.note_search(edit self, pen: Size) {
  @order.push(pen)

  // Looking back no further than there are pens keeps this about as quick as the search.
  recent = @order.last_items(@searches.size)
  edit sizes = @searches.get_or_insert(pen, [])
  @next = sizes.last_items(searches_considered).max_by(size => shared_end(@order[..size], recent))
    else @next
  sizes.push(@order.size)
}

// How many pens the two lists have in common at their ends.
fn shared_end(a: [Size], b: [Size]) -> Size {
  var count = 0
  while count < min(a.size, b.size) and a[a.size - 1 - count] == b[b.size - 1 - count] {
    count += 1
  }

  count
}

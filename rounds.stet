// Finds pens in a list, quickly if they come in an order that they've come in before.
//
// A pen can only be compared with `==`, so a search has to try each in turn. But drawings with many
// pens tend to go round them. So after a search, this guesses that the pens which followed that one
// before will follow it again. A guess is always checked. Here a pen is named by its place.

pub type Rounds {
  order: List<Size>,                // The pens that were found, with none twice in a row.
  next: Size,                       // Where the next guess is in that order.
  searches: Map<Size, List<Size>>,  // For each pen, the order's size after each search for it.
}

// A pen can come several times in a round, as when a gradient goes there and back. So this many of
// its latest searches are considered, and the guesses follow the one that was led up to most alike.
const searches_considered = 8

pub fn Rounds.new() -> Rounds { Rounds { order: [], next: 0, searches: Map() } }

// The place of an item that's wanted, or the size of the list if none is. The guesses are only good
// if each call is given the same list, with a missing item added at its end.
pub fn Rounds.find<Item>(edit self, items: [Item], is_wanted: pure fn(Item) -> Bool) -> Size {
  claim result <= items.size
  claim if result < items.size { is_wanted(items[result]) } else { not items.any(is_wanted) }

  if @order.last() is some(same) and same < items.size and is_wanted(items[same]) { return same }
  if @order.get(@next) is some(guess) and guess < items.size and is_wanted(items[guess]) {
    @order.push(guess)
    @next += 1
    return guess
  }

  found = items.find_where(is_wanted) else items.size
  @note_search(found)
  found
}

fn Rounds.note_search(edit self, pen: Size) {
  @order.push(pen)

  // Looking back no further than there are pens keeps this about as quick as the search.
  recent = @order.last_items(@searches.size)
  edit sizes = @searches.get_or_insert(pen, [])
  @next = sizes.last_items(searches_considered).max_by(size => shared_end(@order[..size], recent))
    else @next
  sizes.push(@order.size)
}

// How many pens the two lists have in common at their ends.
fn shared_end(a: [Size], b: [Size]) -> Size {
  var count = 0
  while count < min(a.size, b.size) and a[a.size - 1 - count] == b[b.size - 1 - count] {
    count += 1
  }

  count
}

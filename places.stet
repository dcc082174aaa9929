// Numbers exact positions from 0, so that two get the same number only if they're the same place.

import ./exact { Position }
import ./packing { put_terms, read_terms }

pub type Places { keys: Set<List<u8>> }

pub fn Places.new() -> Places { Places { keys: Set() } }

pub fn Places.count(self) -> Size { @keys.size }

// A position that's new gets the next number.
pub fn Places.number(edit self, position: Position) -> Size {
  var key = List<u8>()
  put_terms(edit key, position.terms)
  if @keys.position(key) is some(number) { return number }
  @keys.add(key)
  @keys.size - 1
}

pub fn Places.position(self, number: Size) -> Position {
  Position.of_terms(read_terms(@keys.key_at(number)))
}

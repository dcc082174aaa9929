// Numbers exact positions from 0, so that two get the same number only if they're the same place.

import ./exact { Position }
import ./packing { bytes_of_terms, put_terms, read_terms }
import ./track { terms_agree }

pub type Places { keys: Set<List<u8>>, pub readonly all: ProofOnly<List<Position>> }
  claim @keys.size == @all.size
    and every number in 0..@all.size { @keys.key_at(number) == bytes_of_terms(@all[number].terms) }

pub fn Places.new() -> Places {
  claim result.all.size == 0

  Places { keys: Set(), all: proof_only([]) }
}

pub fn Places.count(self) -> Size { @keys.size }

// A position that's new gets the next number.
pub fn Places.number(edit self, position: Position) -> Size {
  claim result < @all.size and @all[result] == position
  claim (old @all).is_prefix_of(@all)

  var key = List<u8>()
  put_terms(edit key, position.terms)
  if @keys.position(key) is some(number) {
    proof terms_agree(@all[number].terms, position.terms)
    return number
  }

  @keys.add(key)
  @all = proof_only(@all + [position])
  @keys.size - 1
}

pub fn Places.position(self, number: Size) -> Position {
  require number < @count()
  claim result == @all[number]

  Position.of_terms(read_terms(@keys.key_at(number), proof_only(@all[number].terms)))
}

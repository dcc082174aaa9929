// A position's terms as bytes, which take about a quarter of the memory and are quicker to hash.

import leb128
import ./exact { Move }

pub spec fn bytes_of(number: Int) -> List<u8> {
  leb128.encoding(if number >= 0 { 2 * number } else { -2 * number - 1 })
}

pub spec fn bytes_of_terms(terms: [Move]) -> List<u8> {
  terms.flat_map(term => bytes_of(term.direction) + bytes_of(term.steps))
}

pub fn put_terms(edit bytes: List<u8>, terms: [Move]) {
  claim bytes == old bytes + bytes_of_terms(terms)

  for done, term in terms {
    invariant bytes == old bytes + bytes_of_terms(terms[..done])

    leb128.put_zigzag(edit bytes, term.direction)
    prove Int(leb128.zigzag(term.steps))
      == if term.steps >= 0 { 2 * term.steps } else { -2 * term.steps - 1 }
    leb128.put_zigzag(edit bytes, term.steps)
    prove bytes
      == old bytes + bytes_of_terms(terms[..done]) + bytes_of(term.direction) + bytes_of(term.steps)
  }
}

// Reads back what `put_terms` wrote.
pub fn read_terms(bytes: [u8]) -> List<Move> {
  var terms = List<Move>(), at = 0
  while at < bytes.size {
    direction = read_number(bytes, edit at)
    steps = read_number(bytes, edit at)
    terms.push(Move { direction, steps })
  }

  terms
}

fn read_number(bytes: [u8], edit at: Int) -> Int {
  leb128.from_zigzag(leb128.read(bytes, edit at) else panic("put_terms writes whole terms"))
}

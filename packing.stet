// A position's terms as bytes, which take about a quarter of the memory and are quicker to hash.

import leb128
import ./exact { Move }

pub spec fn bytes_of(number: Int) -> List<u8> {
  leb128.encoding(if number >= 0 { 2 * number } else { -2 * number - 1 })
}

pub spec fn bytes_of_terms(terms: [Move]) -> List<u8> {
  terms.flat_map(term => bytes_of(term.direction) + bytes_of(term.steps))
}

pub fn put_terms(edit bytes: List<u8>, terms: [Move]) {
  claim bytes == old bytes + bytes_of_terms(terms)

  for term in terms {
    leb128.put_zigzag(edit bytes, term.direction)
    prove Int(leb128.zigzag(term.steps))
      == if term.steps >= 0 { 2 * term.steps } else { -2 * term.steps - 1 }
    leb128.put_zigzag(edit bytes, term.steps)
  }
}

// Reads back the terms that `put_terms` wrote.
pub fn read_terms(bytes: [u8], written: ProofOnly<List<Move>>) -> List<Move> {
  claim if bytes == bytes_of_terms(written) { result == written }

  var terms = List<Move>(), at = 0
  while at < bytes.size {
    decreases bytes.size - at
    invariant if bytes == bytes_of_terms(written) {
      terms.size <= written.size
        and terms == written[..terms.size]
        and bytes[at..] == bytes_of_terms(written[terms.size..])
    }

    spec next = written.get(terms.size) else Move { direction: 0, steps: 0 }
    spec rest = bytes_of_terms(written[min(terms.size + 1, written.size)..])
    prove if bytes == bytes_of_terms(written) {
      terms.size < written.size
        and bytes[at..] == bytes_of(next.direction) + (bytes_of(next.steps) + rest)
    }

    direction = read_number(bytes, edit at)
    steps = read_number(bytes, edit at)
    terms.push(Move { direction, steps })
  }

  terms
}

fn read_number(bytes: [u8], edit at: Int) -> Int {
  proved require 0 <= at <= bytes.size
  claim old at < at <= bytes.size
  claim every number: Int {
    if bytes_of(number).is_prefix_of(bytes[old at..]) {
      result == number and at == old at + bytes_of(number).size
    }
  }

  leb128.from_zigzag(leb128.read(bytes, edit at) else panic("put_terms writes whole terms"))
}

// Different tracks have different keys, since no number's bytes begin with another's.

part of track

// If two tracks shared a key, a step on one could pass for a retrace of a step on the other.
pub proof fn keys_differ(a: Track, b: Track) {
  require key_of(a) == key_of(b)
  claim a == b

  first_numbers_agree(
    a.axis,
    bytes_of_terms(a.anchor.terms),
    b.axis,
    bytes_of_terms(b.anchor.terms),
  )
  terms_agree(a.anchor.terms, b.anchor.terms)
}

pub proof fn terms_agree(a: [Move], b: [Move]) {
  require bytes_of_terms(a) == bytes_of_terms(b)
  claim a == b

  if a.size > 0 and b.size > 0 {
    (rest_a, rest_b) = (bytes_of_terms(a[1..]), bytes_of_terms(b[1..]))
    first_numbers_agree(
      a[0].direction,
      bytes_of(a[0].steps) + rest_a,
      b[0].direction,
      bytes_of(b[0].steps) + rest_b,
    )
    first_numbers_agree(a[0].steps, rest_a, b[0].steps, rest_b)
    terms_agree(a[1..], b[1..])
  }
}

proof fn first_numbers_agree(a: Int, rest_a: [u8], b: Int, rest_b: [u8]) {
  require bytes_of(a) + rest_a == bytes_of(b) + rest_b
  claim a == b and rest_a == rest_b

  encodings_agree(
    if a >= 0 { 2 * a } else { -2 * a - 1 },
    rest_a,
    if b >= 0 { 2 * b } else { -2 * b - 1 },
    rest_b,
  )
}

proof fn encodings_agree(a: Int, rest_a: [u8], b: Int, rest_b: [u8]) {
  require a >= 0, b >= 0, leb128.encoding(a) + rest_a == leb128.encoding(b) + rest_b
  claim a == b and rest_a == rest_b

  if a >= 128 and b >= 128 { encodings_agree(a / 128, rest_a, b / 128, rest_b) }
}

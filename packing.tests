test "terms are read back as they were written" (terms: List<Move>) {
  var bytes = List<u8>()
  put_terms(edit bytes, terms)
  expect read_terms(bytes, proof_only(terms)) == terms
}

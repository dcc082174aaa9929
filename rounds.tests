// Finds each pen in turn, and says which of them took a search.
fn searches(pens: Str) -> Text {
  var rounds = Rounds.new(), known = List<u8>(), marks = ""
  for pen in pens.bytes {
    guesses = [rounds.order.last(), rounds.order.get(rounds.next)]
    at = rounds.find(known, each => each == pen)
    expect at == (known.find(pen) else known.size)
    if at == known.size { known.push(pen) }
    marks.push(if guesses.has(at) { '.' } else { pen })
  }

  marks
}

test searches {
  "aaabbc"                   => "a..b.c"
  "abcdabcdabcd"             => "abcd........"
  "abcdcbabcdcba"            => "abcdcba......"
  "xyaxybxycxyaxybxyc"       => "xya..bx.cx........"
  "axbxcxbxaxbxcxbxaxbxcxbx" => "axbxcx..a..............."
}

test "the right pen is found, in any order" (pens: List<u8>) {
  _ = searches(pens.map(pen => "{pen % 5}").join(""))
}

test "a guess that's past the end of the list is just a wrong one" {
  var rounds = Rounds.new()
  expect rounds.find([7, 8], pen => pen == 8) == 1
  expect rounds.find(List<Int>(), pen => pen == 8) == 0
}

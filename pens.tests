// Finds each pen in turn, and says which of them took a search.
fn searches(pens: Str) -> Text {
  var rounds = Rounds.new(), known = List<u8>(), marks = ""
  for pen in pens.bytes {
    guesses = [rounds.order.last(), rounds.order.get(rounds.next)]
    at = rounds.find(pen, known, each => each)
    expect at == (known.find(pen) else known.size) and at == search_for(pen, known, each => each)
    if at == known.size { known.push(pen) }
    marks.push(if guesses.has(at) { '.' } else { pen })
  }

  marks
}

test searches {
  "aaabbc"                   => "a..b.c"
  "abcdabcdabcd"             => "abcd........"
  "abcdcbabcdcba"            => "abcdcba......"
  "xyaxybxycxyaxybxyc"       => "xya..bx.cx........"
  "axbxcxbxaxbxcxbxaxbxcxbx" => "axbxcx..a..............."
}

test "the right pen is found, in any order" (pens: List<u8>) {
  _ = searches(pens.map(pen => "{pen % 5}").join(""))
}

test "a guess that's past the end of the list is just a wrong one" {
  var rounds = Rounds.new()
  expect rounds.find(8, [7, 8], each => each) == 1
  expect rounds.find(8, List<Int>(), each => each) == 0
}

test "a pen that isn't equal to itself is never found, and isn't searched for" {
  var rounds = Rounds.new()
  nan = 0.0 / 0.0
  expect rounds.find(nan, [1.0, nan], each => each) == 2 and rounds.searches.is_empty()
  expect search_for(nan, [1.0, nan], each => each) == 2
}

const line: List<u8> = [0]

fn steps(low: Int, high: Int) -> Span { Span { low, high } }

test "another pen only stops a crossing once the past has come to its time" {
  var ink = Ink<Text>.new(), past = Past.new()
  _ = ink.draw(line, "red", steps(0, 9), time: 0)
  _ = ink.draw(line, "blue", steps(2, 3), time: 1)
  _ = ink.draw(line, "blue", steps(1, 5), time: 3)
  _ = ink.draw(line, "gold", steps(7, 8), time: 3)
  stopped = List.filled_by(5, time => {
    past.advance_to(ink, time)
    List
      .filled_by(9, low => if ink.may_cross(line, "red", steps(low, low + 1), past) {
        "."
      } else {
        "x"
      })
      .join("")
  })

  expect stopped == [".........", "..x......", "..x......", ".xxxx..x.", ".xxxx..x."]
}

import system { FakeLog, FakeStdout }

test "the picture has closed outlines for the snowflake and the rosette" {
  var stdout = FakeStdout.new()
  code = with Console = edit stdout, Log = FakeLog.new() { main() }
  expect code == 0
  picture = stdout.out.utf8_lossy()
  expect picture.starts_with("<svg") and picture.ends_with("</svg>\n")
  expect picture.contains(" Z' stroke='#1c6fb8'") and picture.contains(" Z' stroke='#b8326a'")
}

test "most of the pentagons' sides are retraced" {
  drawn = pentagons().turtle.drawing
  expect count_moves(drawn) == 935 and count_moves(drawn.without_retraces()) == 275
}

test "a longest gap of one step joins most of the pentagons' lines" {
  drawn = pentagons().turtle.drawing
  expect drawn.without_retraces().cost().lines == 70
  expect drawn.without_retraces(longest_gap: 1).cost().lines == 9
}

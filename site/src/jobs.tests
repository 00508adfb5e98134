import ./helpers { across }

// A digit draws a line at that height, U is Undo, and R is Redo.
fn lines_left(presses: Str) -> Text {
  var asked = Asked()
  for press in presses.bytes {
    asked.add(match press {
      'U' => :undo
      'R' => :redo
      else => :change(:add(across(press - '0')))
    })
  }

  expect asked.has_changes() == not asked.lines().is_empty()
  asked.lines().map(line => "{line.points[0].1}").join("")
}

test lines_left {
  ""      => ""
  "12"    => "12"
  "12U"   => "1"
  "12UR"  => "12"
  "12U3R" => "13"
  "1RU"   => ""
  "U1"    => "1"
  "1UUR"  => ""
  "1UURR" => "1"
}

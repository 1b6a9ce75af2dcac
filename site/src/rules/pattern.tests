import ./helpers { click, sketch }

test "a mark grows over its neighbors, moves to a far piece, and rubs out" {
  var pattern = Pattern.unmarked(1, "app-1.0-rc.2-linux.zip")
  for text in ["rc", "1.0", "2"] { click(edit pattern, text, :release) }
  expect sketch(pattern) == "app-[release 1.0-rc.2]-linux"
  click(edit pattern, "rc", :edition)
  expect sketch(pattern) == "app-[release 1.0]-[edition rc].2-linux"
  click(edit pattern, "linux", :edition)
  click(edit pattern, "1.0", :release)
  expect sketch(pattern) == "app-1.0-rc.2-[edition linux]"
}

test "no clicks break a mark in two, or change the name" (clicks: List<(u8, Role)>) {
  var pattern = Pattern.unmarked(1, "1.0/app-1.0--rc2-win64.zip")
  for (at, role) in clicks { pattern.toggle(at % 13, role) }
  runs = pattern.pieces.chunks_by(piece => piece.role)
  expect Role.all.all(role => runs.count(run => run[0].role == role) <= 1)
  expect pattern.example() == "1.0/app-1.0--rc2-win64.zip"
}

import ./sketches { sketch }

const room = sketch("###.## ###.## ###...")

test "each piece of a trimmed lug is judged by itself" {
  top = sketch(".####. .####. ......")
  larger = sketch(".##... .##...")
  smaller = sketch("....#. ....#.")
  expect trim(top, room, 2) == Trimmed { kept: [larger, smaller], removed: [] }
  expect trim(top, room, 4) == Trimmed { kept: [larger], removed: [smaller] }
  expect trim(top, room, 5) == Trimmed { kept: [], removed: [larger, smaller] }
}

test "a small lug that the outline doesn't touch is kept" {
  expect trim(sketch("#"), room, 100) == Trimmed { kept: [sketch("#")], removed: [] }
}

test "a lug with nothing left is listed, even if no size is too small" {
  expect trim(sketch("...#"), room, 0) == Trimmed { kept: [], removed: [Region.empty()] }
}

import ./sketches { sketch }

const room = sketch("###.## ###.## ###...")

test "each piece of a trimmed lug is judged by itself" {
  top = sketch(".####. .####. ......")
  larger = sketch(".##... .##...")
  smaller = sketch("....#. ....#.")
  expect trim(top, room, Limits { area: 2 }) == Trimmed { kept: [larger, smaller], removed: [] }
  expect trim(top, room, Limits { area: 4 })
    == Trimmed { kept: [larger], removed: [:too_small(smaller)] }
  expect trim(top, room, Limits { area: 5 })
    == Trimmed { kept: [], removed: [:too_small(larger), :too_small(smaller)] }
}

test "a small lug that the outline doesn't touch is kept" {
  expect trim(sketch("#"), room, Limits { area: 100 })
    == Trimmed { kept: [sketch("#")], removed: [] }
}

test "a lug with nothing left is listed, even if no size is too small" {
  expect trim(sketch("...#"), room, Limits { area: 0 })
    == Trimmed { kept: [], removed: [:nothing_left] }
}

test "a trimmed piece needs both the area and the width" {
  top = sketch("###### ###### ######")
  (wide, narrow) = (sketch("### ### ###"), sketch("....## ....##"))
  expect trim(top, room, Limits { area: 4, width: 2 })
    == Trimmed { kept: [wide, narrow], removed: [] }
  expect trim(top, room, Limits { area: 4, width: 3 })
    == Trimmed { kept: [wide], removed: [:too_narrow(narrow)] }
  expect trim(top, room, Limits { area: 5, width: 2 })
    == Trimmed { kept: [wide], removed: [:too_small(narrow)] }
}

test "a thin tail stays with its block, and a narrow lug that nothing trims is kept" {
  tailed = sketch("##. ##. ..#")
  expect trim(sketch("##.. ##.. ..##"), room, Limits { area: 0, width: 2 }).kept == [tailed]
  expect trim(tailed, room, Limits { area: 0, width: 9 }).kept == [tailed]
}

import ./figures { Bounds }

const alphabet = "ABCDEFGHIJKLMNOPQRSTUVWXYZ0123456789.-+/"

test "every glyph is different, and stays in its box" {
  expect Set.of(alphabet.char_list().map(character => Text(strokes_of(character) else ""))).size
    == 40
  for character in alphabet.chars {
    box = Bounds.of(loops("{character}", 7.0, 0.01).flat_map(ring => copy ring))
    expect box.low.x > -2.501 and box.high.x < 2.501 and box.low.y > -3.501 and box.high.y < 3.501
  }
}

test "text is centered, and as high as was asked" {
  box = Bounds.of(loops("H H", 14.0, 0.01).flat_map(ring => copy ring))
  expect [box.low.x, box.high.x, box.low.y, box.high.y].map(n => n.to_fixed(3))
    == ["-18.000", "18.000", "-7.000", "7.000"]
}

import ./decoding { inflate }

test "inflating undoes compressing" (parts: List<List<(u8, u8, u8)>>, stride: Stride) {
  // Each item is a pair of bytes and how often it's repeated.
  datas = parts.first_items(4).map(part => {
    part.flat_map(((a, b, count)) => List.filled_by(count, i => if i % 2 == 0 { a } else { b }))
  })

  expect inflate(join(datas.map(data => compress(data, stride))))
    == datas.flat_map(data => copy data)
}

test "a run of any length inflates to what was compressed" {
  for run in 0..=max_run + 10 {
    data = concat([List.filled(run, u8(200)), "and then some"])
    expect inflate(join([compress(data, 1)])) == data
  }
}

test "flat data shrinks, and the largest bytes don't overflow the checksum" {
  data = List.filled(70_000, u8(255))
  stream = join([compress(data, 2), compress(data, 2)])
  expect stream.size < 1000
  expect inflate(stream) == data + data
}

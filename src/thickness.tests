import ./parser

fn design(base: Str, shapes: [Str]) -> Job {
  parser.parse("""
    pixel 1 base {base} minimum 2 thin 3 smallest-lug 25 narrowest-lug 3
    outline slope 5 0,0 40,0 40,40 size 9 length 40
    {shapes.map(shape => "{shape} slope 9 circle 5 at 20,10").join("\n")}
    """)
}

fn levels(job: Job) -> List<u16> { job.shapes.map(shape => shape.level) }

fn held(job: Job) -> List<Text> {
  job.shapes.filter(shape => shape.is_held()).map(shape => shape.name)
}

test "the base and the depths are scaled, and nothing else is" {
  job = applied(design("5", ["raised lug depth 4", "sunken groove depth 1"]), 70)
  expect job.base == 3500 and levels(job) == [6300, 2800]
  expect job == design("3.5", ["raised lug depth 2.8", "sunken groove depth 0.7"])
}

test "the base and each depth are rounded separately, halves going up, to at least a micrometer" {
  shapes: List<Str> = [
    "raised film depth 0.001",
    "raised half depth 0.006 on film",
    "sunken less depth 0.005 on half",
    "sunken more depth 0.010",
  ]

  job = applied(design("10.002", shapes), 25)
  expect job.base == 2501 and levels(job) == [2502, 2504, 2503, 2498]
}

test "a groove is held at the minimum by what it asks for in this size" {
  shapes: List<Str> = ["sunken a depth 2.5", "sunken b depth 3.5", "raised tie depth 1 on b"]
  job = design("5", shapes)
  expect held(job) == ["b"]
  expect levels(applied(job, 50)) == [2000, 2000, 2500] and held(applied(job, 50)) == ["a", "b"]
  expect levels(applied(job, 200)) == [5000, 3000, 5000] and held(applied(job, 200)) == []
}

test "the deepest groove that can be written can be doubled" {
  expect levels(applied(design("5", ["sunken pit depth 4611686018427387.903"]), 200)) == [2000]
}

test "a size may be 65.535 mm thick, and no more" {
  expect applied(design("43.69", []), 150).base == 65_535
  expect applied(design("43.691", []), 150) fails Unmakeable.too_thick("the plain sole")
  expect levels(applied(design("40", ["raised pad depth 3.69"]), 150)) == [65_535]
  expect applied(
    design("40", ["raised pad depth 3.69", "raised pip depth 0.001 on pad"]),
    150,
  ) fails Unmakeable.too_thick("pip")
}

test "the plain sole may come down to the minimum, and no further" {
  expect applied(design("5", []), 40).base == 2000
  expect applied(design("4.999", []), 40).base == 2000
  expect applied(design("4.998", []), 40) fails Unmakeable.under_minimum
}

import ./parser

test "every copy of a zone or a channel counts, up to the most that there may be" {
  (columns, rows) = each((1, 1), (16, 16), (257, 1), (400, 250))
  dots = "circle 1 at 0.5,0.5 repeat {columns} by 1,0 repeat {rows} by 0,1"
  job = parser.parse("""
    pixel 1 base 5 minimum 2 thin 3 smallest-lug 0
    outline slope 1 0,0 400,0 400,250 0,250 size 9 length 250
    raised zoned depth 1 slope 1 circle 1 at 0,0 within {dots}
    raised cut depth 1 slope 1 circle 1 at 0,0 less {dots}
    """)

  grading = Grading(job, job.sizes[0])
  inside = grading.fill([job.outline.points])
  expect Ground(job.shapes[0], inside, grading).clear.area() == 100_000 - columns * rows
  expect Ground(job.shapes[1], inside, grading).clear.area() == columns * rows
}

// These tests run the real main on a simulated machine.
import server/scenarios { CommandResult, read_file, read_file_bytes, run_command, write_file }
import ./decoding { png_pixels }
import ./designs { Design, DesignShape, DesignStencil, Repeat }
import ./figures { Point }
import ./plain { Pixel, PlainSole }

const small_job = """
  pixel 1  base 5  minimum 2  thin 3  smallest-lug 3
  outline slope 1  0,0 4,0 4,3 0,3
  size 3 length 3
  size 6 length 6
  raised pad depth 3 slope 1 polygon 0,2 2,2 2,3 0,3
  sunken slot depth 9 slope 1 polygon 3,0 4,0 4,2 3,2
  raised stud depth 1 slope 1 polygon -1,0 1,0 1,1 -1,1 repeat 2 by -9,0
  """

// A job for a sole that's 40 mm square. Its sizes begin on line 3.
data SquareJob {
  pixel: F64 = 1.0,
  base: F64 = 5.0,
  thin: F64 = 3.0,
  smallest_lug: F64 = 25.0,
  narrowest_lug: F64? = none,
  outline_slope: F64 = 0.1,
  sizes: Text = "size 9 length 40",
  shapes: Text = "",
}

fn SquareJob.source(self) -> Text {
  narrowest = @narrowest_lug.map(width => "narrowest-lug {width}") else ""
  """
    pixel {@pixel} base {@base} minimum 2 thin {@thin} smallest-lug {@smallest_lug} {narrowest}
    outline slope {@outline_slope} 0,0 40,0 40,40 0,40
    {@sizes}
    {@shapes}
    """
}

fn with_tool(scene: fn()) { scenarios.run(main, autostart: false, scene) }

// Runs the command on a job. The helpers below read what that leaves in out/.
fn run_job(source: Str, options: Str = "") -> CommandResult {
  write_file("job", source)
  run_command("job out {options}")
}

fn printed(lines: Str) -> CommandResult { CommandResult { stdout: "{lines}\n" } }

fn failure(exit_code: u8, message: Str) -> CommandResult {
  CommandResult { exit_code, stderr: "tread: {message}\n" }
}

// `name` is a foot and a kind of picture, as in right-height.
fn picture_of(size: Str, name: Str) -> List<u8> {
  read_file_bytes("out/size-{size}-{name}.png") else panic("size {size} has no {name} picture")
}

fn pixels_of(size: Str, name: Str) -> List<List<Int>> { png_pixels(picture_of(size, name)) }

fn report_of(size: Str) -> Text {
  read_file("out/size-{size}-report.txt") else panic("size {size} has no report")
}

// Returns the lines under one of the report's headings, which has to count them correctly.
fn section(report: Str, title: Str) -> List<Text> {
  part = report.split_text("\n\n").first_where(part => part.starts_with("{title}: "))
    else panic("the report has no {title}")
  lines = part.lines()
  expect lines[0] == "{title}: {lines.size - 1}"
  lines[1..].map(line => Text(line.trim()))
}

fn lugs_removed_from(size: Str) -> List<Text> { section(report_of(size), "lugs removed") }

test "each size gets its pictures and a report" with scenarios {
  with_tool(() => {
    expect run_job(small_job) == printed("""
      size 3: right 0.060 cm3, left 0.060 cm3, lugs removed 2, thin spots 1 and 1
      size 6: right 0.244 cm3, left 0.244 cm3, lugs removed 1, thin spots 1 and 1
      """)

    right = pixels_of("3", "right-height")
    expect right == [
      [0, 0, 0, 0, 0, 0],
      [0, 8000, 8000, 5000, 5000, 0],
      [0, 5000, 5000, 5000, 2000, 0],
      [0, 5000, 5000, 5000, 2000, 0],
      [0, 0, 0, 0, 0, 0],
    ]

    expect pixels_of("3", "left-height") == right.map(row => row.reversed())
    expect pixels_of("3", "left-thin")[1..3] == [[0, 4, 4, 5, 5, 0], [0, 1, 4, 4, 4, 0]]
    expect report_of("3") == """
      size 3: 3.0 x 4.0 mm
      images: 6 x 5 pixels of 1.000 mm
      right volume: 0.060 cm3
      left volume: 0.060 cm3

      right thin spots: 1
        2.000 mm2 at pixel 4,3, down to 2.000 mm

      left thin spots: 1
        2.000 mm2 at pixel 1,3, down to 2.000 mm

      held at the minimum thickness: 1
        slot

      lugs removed: 2
        stud[1]: 1.000 mm2 at pixel 1,3
        stud[2]: nothing left

      lettering spoiled: 0

      """
  })
}

test "spoiled lettering is reported" with scenarios {
  with_tool(() => {
    marked = small_job + ` sunken mark depth 1 slope 1 text "A" height 9 at 2,2`
    expect run_job(marked, "--size 3").stdout.ends_with(", lettering spoiled 2\n")
    expect report_of("3").contains("  mark (right)\n  mark (left)\n")
  })
}

test "a trimmed fin is too narrow, and one that's just wide enough or untrimmed stays"
    with scenarios {
  with_tool(() => {
    job = SquareJob {
      narrowest_lug: 2.5,
      shapes: """
        raised fin depth 4 slope 0.1 polygon -5,5 2,5 2,35 -5,35
        raised bar depth 4 slope 0.1 polygon 37,5 45,5 45,35 37,35
        raised rib depth 4 slope 0.1 polygon 20,5 21,5 21,15 20,15
        """,
    }

    cases: List<(F64, Str)> = [(25.0, ", too narrow"), (60.0, ", too narrow"), (60.001, "")]
    for (smallest_lug, reason) in cases {
      expect run_job(SquareJob { ..job, smallest_lug }.source())
        == printed("size 9: right 8.400 cm3, left 8.400 cm3, lugs removed 1, thin spots 0 and 0")
      expect lugs_removed_from("9") == ["fin: 60.000 mm2 at pixel 1,21{reason}"]
    }
  })
}

test "a lug with nothing left isn't called too narrow" with scenarios {
  with_tool(() => {
    job = SquareJob {
      smallest_lug: 0.0,
      narrowest_lug: 2.0,
      shapes: "raised far depth 1 slope 1 circle 3 at 60,0",
    }

    expect run_job(job.source())
      == printed("size 9: right 8.000 cm3, left 8.000 cm3, lugs removed 1, thin spots 0 and 0")
    expect lugs_removed_from("9") == ["far: nothing left"]
  })
}

test "channels cut a pad into blocks, and the small ones are removed and listed" with scenarios {
  with_tool(() => {
    job = SquareJob {
      shapes: """
        raised pad depth 4 slope 0.1 polygon 0,0 40,0 40,25 0,25
          less line 2 12,-5 12,45 repeat 3 by 13,0
          less line 2 -5,21 45,21
        """,
    }

    expect run_job(job.source())
      == printed("size 9: right 11.036 cm3, left 11.036 cm3, lugs removed 2, thin spots 0 and 0")
    expect lugs_removed_from("9") == [
      "pad: 3.000 mm2 at pixel 40,17, part of it stays",
      "pad: 20.000 mm2 at pixel 40,31, part of it stays",
    ]
  })
}

test "walls end before a channel, but not before one that's off the sole" with scenarios {
  with_tool(() => {
    job = SquareJob {
      shapes: """
        raised pad depth 3 slope 45 polygon -5,-5 45,-5 45,45 -5,45
          less line 4 20,-5 20,45
          less line 2 -1,-5 -1,45
        """,
    }

    expect run_job(job.source())
      == printed("size 9: right 11.853 cm3, left 11.853 cm3, lugs removed 0, thin spots 0 and 0")
    expect lugs_removed_from("9") == []
  })
}

test "a removed piece's line says if another piece of that copy stays" with scenarios {
  with_tool(() => {
    // The channels leave a fin and a block of the first copy, and two fins of the second.
    job = SquareJob {
      narrowest_lug: 3.0,
      shapes: """
        raised pad depth 4 slope 0.1 polygon 2,5 12,5 12,35 2,35 repeat 2 by 20,0
          less line 2 5,-5 5,45
          less line 6 27,-5 27,45
        """,
    }

    expect run_job(job.source())
      == printed("size 9: right 8.720 cm3, left 8.720 cm3, lugs removed 3, thin spots 0 and 0")
    expect lugs_removed_from("9") == [
      "pad[1]: 60.000 mm2 at pixel 3,21, too narrow, part of it stays",
      "pad[2]: 60.000 mm2 at pixel 23,21, too narrow",
      "pad[2]: 60.000 mm2 at pixel 31,21, too narrow",
    ]
  })
}

test "a removed piece's area is rounded down at any pixel, but never to nothing" with scenarios {
  with_tool(() => {
    (pixel, count) = (each(1, 10, 20, 31, 32, 50), each(1..=5))
    run = run_job("""
      pixel {designs.millimeters(pixel)} base 5 minimum 2 thin 3 smallest-lug 25
      outline slope 0.1 0,0 9,0 9,9 0,9 size 9 length {designs.millimeters(9 * pixel)}
      raised speck depth 0.001 slope 0.1 polygon -1,4 {count},4 {count},5 -1,5
      """)

    expect run.exit_code == 0
    [line] = lugs_removed_from("9") else panic("one piece should be listed")
    shown = line.words().get(1)?.to_float() else panic("the line has no area")
    area = F64(count * pixel * pixel) / 1e6
    expect shown > 0.0 and shown > area - 0.001 and shown <= max(area, 0.001)
  })
}

test "what's raised on a pad stands only on the blocks that are kept" with scenarios {
  with_tool(() => {
    job = SquareJob {
      shapes: """
        raised pad depth 3 slope 0.1 polygon 5,5 35,5 35,10 5,10
          less line 2 30,-5 30,45
        raised pip depth 1 on pad slope 0.1 polygon 8,6 10,6 10,8 8,8 repeat 3 by 12,0
        """,
    }

    expect run_job(job.source())
      == printed("size 9: right 8.368 cm3, left 8.368 cm3, lugs removed 2, thin spots 0 and 0")
    expect lugs_removed_from("9")
      == ["pad: 20.000 mm2 at pixel 33,33, part of it stays", "pip[3]: nothing left"]
  })
}

test "a wider size stretches a channel, and keeps the narrowest lug" with scenarios {
  with_tool(() => {
    job = SquareJob {
      narrowest_lug: 4.0,
      sizes: "size 9 length 40 size 9W length 40 width 80",
      shapes: """
        raised pad depth 2 slope 0.1 polygon 10,10 30,10 30,30 10,30
          less line 2 13,-5 13,45
        """,
    }

    expect run_job(job.source()) == printed("""
      size 9: right 8.640 cm3, left 8.640 cm3, lugs removed 1, thin spots 0 and 0
      size 9W: right 17.440 cm3, left 17.440 cm3, lugs removed 0, thin spots 0 and 0
      """)
    expect lugs_removed_from("9")
      == ["pad: 40.000 mm2 at pixel 11,21, too narrow, part of it stays"]
  })
}

test "studs are kept to their zone, and those outside it aren't listed" with scenarios {
  with_tool(() => {
    job = SquareJob {
      smallest_lug: 20.0,
      shapes: """
        raised stud depth 3 slope 0.1 polygon 2,2 8,2 8,8 2,8
          repeat 6 by 10,0 repeat 6 by 0,10
          within polygon -5,-5 24,-5 24,26 -5,26
          less polygon 1,1 9,1 9,9 1,9
        """,
    }

    expect run_job(job.source())
      == printed("size 9: right 8.468 cm3, left 8.468 cm3, lugs removed 4, thin spots 0 and 0")
    expect lugs_removed_from("9") == [
      "stud[1,1]: nothing left",
      "stud[3,1]: 12.000 mm2 at pixel 23,36",
      "stud[3,2]: 12.000 mm2 at pixel 23,26",
      "stud[3,3]: 8.000 mm2 at pixel 23,17",
    ]
  })
}

test "a copy with nothing left is listed unless it misses the sole inside its zone" with scenarios {
  with_tool(() => {
    // The first copy is off the sole, and the second is too near the zone's edge for its wall.
    studs = "raised stud depth 3 slope 45 circle 2 at -9,20 repeat 2 by 28,0"
    cases: List<(Str, List<Text>)> = [
      ("within polygon -20,0 20,0 20,40 -20,40", ["stud[2]: nothing left"]),
      ("less line 2 21,0 21,40", ["stud[1]: nothing left", "stud[2]: nothing left"]),
      ("within circle 9 at -9,20", []),
    ]

    for (stencil, removed) in cases {
      job = SquareJob { smallest_lug: 0.0, shapes: "{studs} {stencil}" }
      expect run_job(job.source()) == printed(
        "size 9: right 8.000 cm3, left 8.000 cm3, lugs removed {removed.size}, thin spots 0 and 0"
      )
      expect lugs_removed_from("9") == removed
    }
  })
}

test "a groove that's held at the minimum needs room for just the depth it gets" with scenarios {
  with_tool(() => {
    job = SquareJob {
      shapes: """
        sunken hinge depth 9 slope 45 line 2 -5,20 45,20
          within polygon 4,-5 19,-5 19,45 4,45 repeat 2 by 17,0
        """,
    }

    expect run_job(job.source())
      == printed("size 9: right 7.725 cm3, left 7.725 cm3, lugs removed 0, thin spots 2 and 2")
    expect lugs_removed_from("9") == []
  })
}

test "lettering with a zone is a mistake in the job" with scenarios {
  with_tool(() => {
    job = SquareJob {
      shapes: """
        raised mark depth 1 slope 15 text "A" height 10 at 20,20
          within circle 30 at 20,20
        """,
    }

    expect run_job(job.source()) == failure(1, "line 5: lettering can't have a zone or a channel")
  })
}

const square_pad = "raised pad depth 4 slope 0.1 polygon 5,5 15,5 15,15 5,15"

test "each size has its own thickness, which its report gives unless it's 100" with scenarios {
  with_tool(() => {
    job = SquareJob {
      sizes: """
        size 5 length 40 thickness 80
        size 9 length 40
        size 10 length 40 thickness 100
        size 12 length 40 thickness 150
        """,
      shapes: """
        {square_pad}
        sunken pit depth 1 slope 0.1 polygon 20,20 30,20 30,30 20,30
        """,
    }

    expect run_job(job.source()) == printed("""
      size 5: right 6.640 cm3, left 6.640 cm3, lugs removed 0, thin spots 0 and 0
      size 9: right 8.300 cm3, left 8.300 cm3, lugs removed 0, thin spots 0 and 0
      size 10: right 8.300 cm3, left 8.300 cm3, lugs removed 0, thin spots 0 and 0
      size 12: right 12.450 cm3, left 12.450 cm3, lugs removed 0, thin spots 0 and 0
      """)

    expect report_of("5").starts_with("size 5: 40.0 x 40.0 mm, thickness 80%\n")
    expect report_of("9").starts_with("size 9: 40.0 x 40.0 mm\n")
    expect report_of("10").starts_with("size 10: 40.0 x 40.0 mm\n")
    expect report_of("12").starts_with("size 12: 40.0 x 40.0 mm, thickness 150%\n")
  })
}

test "a thinner size keeps its width, and the job's level for thin spots" with scenarios {
  with_tool(() => {
    job = SquareJob { sizes: "size 9W length 40 width 80 thickness 50", shapes: square_pad }
    expect run_job(job.source())
      == printed("size 9W: right 8.400 cm3, left 8.400 cm3, lugs removed 0, thin spots 1 and 1")
  })
}

test "a shape that's on another is measured from that one's face in this size" with scenarios {
  with_tool(() => {
    job = SquareJob {
      sizes: "size 5 length 40 thickness 70",
      shapes: """
        raised pad depth 3 slope 0.1 polygon 5,5 35,5 35,35 5,35
        raised pip depth 1 on pad slope 0.1 polygon 10,10 20,10 20,20 10,20
        sunken sipe depth 2 on pad slope 0.1 polygon 5,26 35,26 35,28 5,28
        """,
    }

    expect run_job(job.source())
      == printed("size 5: right 7.476 cm3, left 7.476 cm3, lugs removed 0, thin spots 0 and 0")
  })
}

test "a lower lug needs less room for its walls, and is judged on the top that leaves"
    with scenarios {
  with_tool(() => {
    job = SquareJob {
      base: 8.0,
      narrowest_lug: 3.0,
      sizes: "size 9 length 40 size 5 length 40 thickness 50",
      shapes: """
        raised pad depth 3 slope 45 polygon -5,-5 45,-5 45,45 -5,45
          less line 2 6,-5 6,45
        """,
    }

    expect run_job(job.source()) == printed("""
      size 9: right 16.526 cm3, left 16.526 cm3, lugs removed 1, thin spots 0 and 0
      size 5: right 8.602 cm3, left 8.602 cm3, lugs removed 0, thin spots 0 and 0
      """)
  })
}

test "the thinnest size rounds its base up from a half, and keeps a micrometer's film"
    with scenarios {
  with_tool(() => {
    job = SquareJob {
      base: 10.002,
      thin: 2.0,
      sizes: "size 1 length 40 thickness 25",
      shapes: "raised film depth 0.001 slope 0.1 polygon -5,-5 45,-5 45,45 -5,45",
    }

    expect run_job(job.source())
      == printed("size 1: right 4.003 cm3, left 4.003 cm3, lugs removed 0, thin spots 0 and 0")
  })
}

test "lettering's depth is scaled too" with scenarios {
  with_tool(() => {
    job = SquareJob {
      sizes: "size 12 length 40 thickness 200",
      shapes: `raised mark depth 1 slope 0.1 text "H" height 14 at 20,20`,
    }

    expect run_job(job.source())
      == printed("size 12: right 16.136 cm3, left 16.136 cm3, lugs removed 0, thin spots 0 and 0")
  })
}

test "a thickness that can't be made is a mistake, and no size is written" with scenarios {
  with_tool(() => {
    cases: List<(F64, Str, Str)> = [
      (
        5.0,
        "70.5",
        "line 4: expected a thickness that's a whole percent from 25 to 200, but found `70.5`",
      ),
      (30.0, "200", "size 12W: its thickness takes pad over 65.535 mm"),
      (40.0, "200", "size 12W: its thickness takes the plain sole over 65.535 mm"),
      (5.0, "39", "size 12W: its thickness leaves the plain sole under the minimum"),
    ]

    for (base, percent, message) in cases {
      sizes = "size 9 length 40\nsize 12W length 40 thickness {percent}"
      job = SquareJob { base, sizes, shapes: square_pad }
      for options in ["", "--size 9"] {
        expect run_job(job.source(), options) == failure(1, message)
        expect read_file_bytes("out/size-9-right-height.png") is none
      }
    }
  })
}

test "a groove may be held at the minimum in a thinner size, and not in the design's"
    with scenarios {
  with_tool(() => {
    job = SquareJob {
      thin: 2.2,
      sizes: "size 9 length 40 size 5 length 40 thickness 50",
      shapes: """
        sunken pit depth 2 slope 0.1 polygon 10,10 20,10 20,20 10,20
        """,
    }

    expect run_job(job.source()) == printed("""
      size 9: right 7.800 cm3, left 7.800 cm3, lugs removed 0, thin spots 0 and 0
      size 5: right 3.950 cm3, left 3.950 cm3, lugs removed 0, thin spots 1 and 1
      """)
    expect section(report_of("9"), "held at the minimum thickness") == []
    expect section(report_of("5"), "held at the minimum thickness") == ["pit"]
  })
}

test "a plain sole that's too thin in one size stops a run for another" with scenarios {
  with_tool(() => {
    job = SquareJob { sizes: "size 9 length 40 size 1 length 40 thickness 39" }
    expect run_job(job.source(), "--size 9")
      == failure(1, "size 1: its thickness leaves the plain sole under the minimum")
  })
}

test "a design that's too thick is a mistake, even if every size is thinner" with scenarios {
  with_tool(() => {
    job = SquareJob { base: 62.0, sizes: "size 5 length 40 thickness 50", shapes: square_pad }
    expect run_job(job.source()) == failure(1, "line 4: pad makes the sole over 65.535 mm thick")
  })
}

const pointed_pad = "raised pad depth 3 slope 10 polygon 5,15 35,20 5,25"

test "a cap that's flush with its pad's slanting edges is kept in every size" with scenarios {
  with_tool(() => {
    cap = "raised cap depth 1 on pad slope 10 polygon 29,19 35,20 29,21"
    job = SquareJob {
      pixel: 0.1,
      outline_slope: 6.0,
      sizes: "size 38 length 38 size 42 length 42",
      shapes: "{pointed_pad} {cap}",
    }

    expect run_job(job.source()) == printed("""
      size 38: right 7.687 cm3, left 7.687 cm3, lugs removed 0, thin spots 0 and 0
      size 42: right 9.384 cm3, left 9.384 cm3, lugs removed 0, thin spots 0 and 0
      """)
  })
}

test "a cap that overhangs its pad by five pixels is trimmed, and is then too small"
    with scenarios {
  with_tool(() => {
    cap = "raised cap depth 1 on pad slope 10 polygon 29,19.5 35,20.5 29,21.5"
    job = SquareJob {
      pixel: 0.1,
      outline_slope: 6.0,
      sizes: "size 5 length 40",
      shapes: "{pointed_pad} {cap}",
    }

    expect run_job(job.source())
      == printed("size 5: right 8.500 cm3, left 8.500 cm3, lugs removed 1, thin spots 0 and 0")
  })
}

test "a pip in a groove through its pad has nothing left" with scenarios {
  with_tool(() => {
    job = SquareJob {
      pixel: 0.1,
      outline_slope: 6.0,
      shapes: """
        raised pad depth 4 slope 5 polygon 5,5 35,5 35,35 5,35
        sunken g depth 4 on pad slope 5 line 4 20,0 20,40
        raised pip depth 1 on pad slope 5 circle 2 at 20,20
        """,
    }

    expect run_job(job.source())
      == printed("size 9: right 11.148 cm3, left 11.148 cm3, lugs removed 1, thin spots 0 and 0")
    expect lugs_removed_from("9") == ["pip: nothing left"]
  })
}

const wide_pad = "raised pad depth 4 slope 0.1 polygon 5,5 35,5 35,35 5,35"

test "a groove's wall trims a lug as its floor does" with scenarios {
  with_tool(() => {
    job = SquareJob {
      shapes: """
        {wide_pad}
        sunken g depth 3 on pad slope 45 polygon 19,-5 21,-5 21,45 19,45
        raised pip depth 1 on pad slope 0.1 polygon 19,19 21,19 21,21 19,21 repeat 4 by 3,0
        """,
    }

    expect run_job(job.source())
      == printed("size 9: right 11.238 cm3, left 11.238 cm3, lugs removed 2, thin spots 0 and 0")
    expect lugs_removed_from("9") == ["pip[1]: nothing left", "pip[2]: nothing left"]
  })
}

test "a groove divides a lug that's raised over it, and each piece is judged" with scenarios {
  with_tool(() => {
    job = SquareJob {
      shapes: """
        {wide_pad}
        sunken g depth 3 on pad slope 0.1 polygon 14,-5 16,-5 16,45 14,45
        raised cap depth 1 on pad slope 0.1 polygon 12,15 26,15 26,25 12,25
        """,
    }

    expect run_job(job.source())
      == printed("size 9: right 11.520 cm3, left 11.520 cm3, lugs removed 1, thin spots 0 and 0")
    expect lugs_removed_from("9") == ["cap: 20.000 mm2 at pixel 13,21, part of it stays"]
  })
}

test "a later groove trims nothing, and nor does one that the face was raised over" with scenarios {
  with_tool(() => {
    job = SquareJob {
      shapes: """
        sunken old depth 1 slope 0.1 polygon 9,-5 11,-5 11,45 9,45
        {wide_pad}
        raised pip depth 1 on pad slope 0.1 polygon 8,18 12,18 12,22 8,22 repeat 2 by 14,0
        sunken g depth 3 on pad slope 0.1 polygon 23,-5 25,-5 25,45 23,45
        """,
    }

    expect run_job(job.source())
      == printed("size 9: right 11.424 cm3, left 11.424 cm3, lugs removed 0, thin spots 0 and 0")
    expect lugs_removed_from("9") == []
  })
}

test "a groove that's filled again still trims a lug, unless that's on the filling" with scenarios {
  with_tool(() => {
    job = SquareJob {
      shapes: """
        {wide_pad}
        sunken g depth 3 on pad slope 0.1 polygon 18,-5 22,-5 22,45 18,45
        raised plug depth 3 on g slope 0.1 polygon 18,15 22,15 22,25 18,25
        raised lost depth 2 on pad slope 0.1 polygon 19,16 21,16 21,18 19,18
        raised kept depth 1 on plug slope 0.1 polygon 19,22 21,22 21,24 19,24
        """,
    }

    expect run_job(job.source())
      == printed("size 9: right 11.364 cm3, left 11.364 cm3, lugs removed 1, thin spots 0 and 0")
    expect lugs_removed_from("9") == ["lost: nothing left"]
  })
}

test "a lug on a sunken face is divided by a deeper groove that came before it" with scenarios {
  with_tool(() => {
    job = SquareJob {
      shapes: """
        sunken slot depth 3 slope 0.1 polygon 18,-5 22,-5 22,45 18,45
        sunken tray depth 1 slope 0.1 polygon 10,10 30,10 30,30 10,30
        raised rail depth 2 on tray slope 0.1 polygon 15,18 30,18 30,22 15,22
        """,
    }

    expect run_job(job.source())
      == printed("size 9: right 7.264 cm3, left 7.264 cm3, lugs removed 1, thin spots 1 and 1")
    expect lugs_removed_from("9") == ["rail: 12.000 mm2 at pixel 17,21, part of it stays"]
  })
}

test "a deep dimple outlives its removed lug" with scenarios {
  with_tool(() => {
    job = SquareJob {
      shapes: """
        raised p depth 2 slope 0.1 polygon -5,18 3,18 3,22 -5,22
        sunken dimple depth 3 on p slope 0.1 polygon 1,19 3,19 3,21 1,21
        """,
    }

    expect run_job(job.source())
      == printed("size 9: right 7.996 cm3, left 7.996 cm3, lugs removed 1, thin spots 0 and 0")
    expect lugs_removed_from("9") == ["p: 12.000 mm2 at pixel 2,21"]
  })
}

test "a row of pixels that's off the pad trims a lug, unless it's the lug's very edge"
    with scenarios {
  with_tool(() => {
    job = SquareJob {
      shapes: """
        raised pad depth 1 slope 0.1 polygon 10,10 30,10 30,20.45 10,20.45
        raised flush depth 1 on pad slope 0.1 polygon 15,17 19,17 19,20.55 15,20.55
        raised over depth 2 on pad slope 0.1 polygon 22,17 26,17 26,21 22,21
        """,
    }

    expect run_job(job.source())
      == printed("size 9: right 8.220 cm3, left 8.220 cm3, lugs removed 1, thin spots 0 and 0")
    expect lugs_removed_from("9") == ["over: 12.000 mm2 at pixel 24,22"]
  })
}

test "sunken lettering doesn't trim a lug" with scenarios {
  with_tool(() => {
    job = SquareJob {
      shapes: """
        {wide_pad}
        sunken mark depth 1 on pad slope 0.1 text "L" height 14 at 20,20
        raised pip depth 1 on pad slope 0.1 polygon 13,18 18,18 18,20 13,20
        """,
    }

    summary = "size 9: right 11.570 cm3, left 11.566 cm3, lugs removed 0, thin spots 0 and 0"
    expect run_job(job.source()) == printed("{summary}, lettering spoiled 1")
    expect lugs_removed_from("9") == []
  })
}

test "--size draws only the sizes that it names" with scenarios {
  with_tool(() => {
    expect run_job(small_job, "--size 6").stdout.starts_with("size 6:")
    expect read_file("out/size-3-report.txt") is none
    expect run_job(small_job, "--size 7") == failure(2, "the job has no size 7")
  })
}

const three_sizes = SquareJob { sizes: "size 5 length 20 size 9 length 40 size 12 length 60" }

test "sizes are drawn in the job's order, whatever the order of --size" with scenarios {
  with_tool(() => {
    expect run_job(three_sizes.source(), "--size 12 --size 5") == printed("""
      size 5: right 2.000 cm3, left 2.000 cm3, lugs removed 0, thin spots 0 and 0
      size 12: right 18.000 cm3, left 18.000 cm3, lugs removed 0, thin spots 0 and 0
      """)
  })
}

test "no size is drawn if --size also names one that the job doesn't have" with scenarios {
  with_tool(() => {
    expect run_job(three_sizes.source(), "--size 5 --size 13")
      == failure(2, "the job has no size 13")
    expect read_file_bytes("out/size-5-right-height.png") is none
  })
}

test "each kind of failure has its exit code" with scenarios {
  with_tool(() => {
    expect run_job(small_job.replace("depth 9", "deep 9"))
      == failure(1, "line 6: expected `depth`, but found `deep`")
    expect run_job(small_job.replace("4,2", "4,1e9"))
      == failure(1, "size 3: slot reaches too far from the sole")
    expect run_command("absent out") == failure(2, "\"absent\": no such file or folder")
    write_file("out", "a file that's in the folder's way")
    expect run_job(small_job).exit_code == 3
  })
}

test "the job file is never replaced" with scenarios {
  with_tool(() => {
    write_file("size-3-report.txt", small_job)
    expect run_command("size-3-report.txt .")
      == failure(3, "size-3-report.txt would replace the job file")
    expect read_file("size-3-report.txt") == small_job
  })
}

test "a run that fails partway leaves no report beside mixed pictures" with scenarios {
  with_tool(() => {
    write_file("out/size-3-report.txt", "an earlier run's")
    write_file("out/size-3-left-height.png/in-the-way", "")
    expect run_job(small_job).exit_code == 3
    expect read_file("out/size-3-report.txt") is none
  })
}

test "two runs into one folder never leave one's report beside the other's pictures"
    with scenarios {
  with_tool(() => {
    write_file("job", small_job)
    write_file("thicker", small_job.replace("base 5", "base 6"))
    scenarios.check_concurrent("job out --size 3", "thicker out --size 3")
  })
}

// The line has to give the area of these pixels, and point to any one of them.
fn expect_line(line: Str, before: Str, pixels: [Pixel], after: Str, design: Design) {
  area = designs.millimeters(pixels.size * design.pixel * design.pixel / 1000)
  places = pixels.map(((x, y)) => "{before}{area} mm2 at pixel {x},{y}{after}")
  expect if pixels.is_empty() { line == "{before}nothing left" } else { places.has(line) }
}

fn expect_sole(report: Str, foot: Foot, sole: PlainSole, design: Design) {
  heights = pixels_of("9", "{foot.name}-height")
  expect heights == sole.rows.map(row => row.map(thickness => Int(thickness)))

  cubic_micrometers = heights.sum(row => row.sum()) * design.pixel * design.pixel
  volume = designs.millimeters((cubic_micrometers + 500_000_000) / 1_000_000_000)
  expect report.contains("\n{foot.name} volume: {volume} cm3\n")

  thin = plain.pixels_where(pixel => 0 < sole.at(pixel) < designs.thin)
  map = pixels_of("9", "{foot.name}-thin")
  expect plain.pixels_where(((x, y)) => map[y][x] is 1 | 2) == thin
  expect plain.pixels_where(((x, y)) => map[y][x] == 1)
    == thin.filter(pixel => sole.at(pixel) == designs.minimum)

  spots = plain.connected(thin)
  lines = section(report, "{foot.name} thin spots")
  expect lines.size == spots.size
  for i, spot in spots {
    thinnest = spot.map(pixel => sole.at(pixel)).sorted()[0]
    expect_line(lines[i], "", spot, ", down to {designs.millimeters(thinnest)} mm", design)
  }
}

// Runs the command on the design, and compares its files with the plain version.
fn expect_plain_files(design: Design) {
  expect run_job(design.source()).exit_code == 0
  report = report_of("9")
  plain_soles = Foot.all.map(foot => plain.plain_sole(design, foot))
  for foot in Foot.all { expect_sole(report, foot, plain_soles[Int(foot)], design) }

  removed = section(report, "lugs removed")
  expect removed.size == plain_soles[0].removed.size
  for i, lug in plain_soles[0].removed {
    reason = if lug.is_too_narrow { ", too narrow" } else { "" }
    rest = if lug.is_partly_kept { ", part of it stays" } else { "" }
    expect_line(removed[i], "{lug.name}: ", lug.pixels, reason + rest, design)
  }

  held = design.shapes.filter(shape => plain.level_asked(shape, design) < designs.minimum)
  expect section(report, "held at the minimum thickness") == held.map(shape => shape.name)

  expect section(report, "lettering spoiled") == design.shapes.flat_map(shape => {
    Foot.all.flat_map(foot => {
      names = plain.spoiled_lettering(shape, design, plain_soles[Int(foot)], foot)
      names.map(name => "{name} ({foot.name})")
    })
  })
}

test "the files of any design are those of the plain version" (seed: u64) with scenarios {
  with_tool(() => expect_plain_files(Design(seed)))
}

test "a text with one letter whole and the next off the image is spoiled, as in the plain version"
    with scenarios {
  with_tool(() => {
    expect_plain_files(Design { ..Design(12102520599967573531), thickness: 100 })
    expect section(report_of("9"), "lettering spoiled").has("s4[2] (right)")
  })
}

test "100 fixed designs have the files of the plain version, and every kind of finding"
    with scenarios {
  with_tool(() => {
    reports = List.filled_by(100, seed => {
      expect_plain_files(Design(u64(seed)))
      report_of("9")
    })

    for title in ["left thin spots", "held at the minimum thickness", "lettering spoiled"] {
      expect 10 <= reports.count(report => section(report, title).is_empty()) <= 90
    }

    for remains in ["nothing left", "mm2", "too narrow"] {
      expect reports.count(report => section(report, "lugs removed").join("").contains(remains))
        >= 10
    }
  })
}

test "60 designs with sliced lugs have the files of the plain version, and many lose just a part"
    with scenarios {
  with_tool(() => {
    slice = DesignStencil {
      form: :line(1, Point { x: 7.5, y: -9.5 }, Point { x: 7.5, y: 39.5 }),
      repeats: [Repeat { count: 2, step: Point { x: 11.0, y: 0.0 } }],
    }

    reports = List.filled_by(60, seed => {
      var design = Design { ..Design.layered(u64(seed)), smallest_lug: 30 }
      for edit shape in design.shapes {
        if shape.form is not :text(_, _, _) { shape.channels.push(slice) }
      }

      expect_plain_files(design)
      report_of("9")
    })

    expect reports.count(report => report.contains(", part of it stays")) >= 10
  })
}

// Runs the job, and returns the six pictures and the report of size 9.
fn files_of(source: Str) -> (List<List<u8>>, Text) {
  expect run_job(source).exit_code == 0
  pictures = Foot.all.flat_map(foot => {
    Picture.all.map(picture => picture_of("9", "{foot.name}-{picture.name}"))
  })

  (pictures, report_of("9"))
}

test "a size's files are those of a job with its base and depths retyped" (seed: u64)
    with scenarios {
  with_tool(() => {
    design = Design { ..Design(seed), thickness: 40 + Int(seed % 161) }
    shapes = design.shapes.map(shape => {
      DesignShape { ..shape, depth: plain.in_size(shape.depth, design) }
    })

    base = designs.millimeters(plain.in_size(designs.base, design))
    retyped =
      Design { ..design, shapes, thickness: 100 }.source().replace("base 5.000", "base {base}")
    (pictures, report) = files_of(design.source())
    expect files_of(retyped) == (pictures, report.replace(", thickness {design.thickness}%", ""))
  })
}

test "one size's thickness changes nothing in another, and 100 changes nothing at all" (seed: u64)
    with scenarios {
  with_tool(() => {
    design = Design(seed)
    alone = files_of(design.source())
    size = "size 9 length {designs.millimeters(designs.sole_length * design.pixel)}"
    other = "size 8 length 9 thickness {40 + seed % 161} size 9"
    expect files_of(design.source().replace("size 9", other)) == alone
    if design.thickness == 100 {
      expect files_of(design.source().replace(size, "{size} thickness 100")) == alone
    }
  })
}

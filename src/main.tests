// These tests run the real main on a simulated machine.
import server/scenarios { CommandResult, read_file, read_file_bytes, run_command, write_file }
import ./decoding { png_pixels }

const small_job = """
  pixel 1  base 5  minimum 2  thin 3  smallest-lug 3
  outline slope 1  0,0 4,0 4,3 0,3
  size 3 length 3
  size 6 length 6
  raised pad depth 3 slope 1 polygon 0,2 2,2 2,3 0,3
  sunken slot depth 9 slope 1 polygon 3,0 4,0 4,2 3,2
  raised stud depth 1 slope 1 polygon -1,0 1,0 1,1 -1,1 repeat 2 by -9,0
  """

fn with_tool(scene: fn()) {
  scenarios.run(main, autostart: false, files: [("job", small_job)], scene)
}

fn pixels_in(path: Str) -> List<List<Int>> {
  png_pixels(read_file_bytes(path) else panic("{path} is missing"))
}

fn failure(exit_code: u8, message: Str) -> CommandResult {
  CommandResult { exit_code, stderr: "tread: {message}\n" }
}

test "each size gets its pictures and a report" with scenarios {
  with_tool(() => {
    expect run_command("job out") == CommandResult {
      stdout: """
        size 3: right 0.060 cm3, left 0.060 cm3, lugs removed 2, thin spots 1 and 1
        size 6: right 0.244 cm3, left 0.244 cm3, lugs removed 1, thin spots 1 and 1

        """,
    }

    right = pixels_in("out/size-3-right-height.png")
    expect right == [
      [0, 0, 0, 0, 0, 0],
      [0, 8000, 8000, 5000, 5000, 0],
      [0, 5000, 5000, 5000, 2000, 0],
      [0, 5000, 5000, 5000, 2000, 0],
      [0, 0, 0, 0, 0, 0],
    ]

    expect pixels_in("out/size-3-left-height.png") == right.map(row => row.reversed())
    expect pixels_in("out/size-3-left-thin.png")[1..3] == [[0, 4, 4, 5, 5, 0], [0, 1, 4, 4, 4, 0]]
    expect read_file("out/size-3-report.txt") == """
      size 3: 3.0 x 4.0 mm
      images: 6 x 5 pixels of 1.000 mm
      right volume: 0.060 cm3
      left volume: 0.060 cm3

      right thin spots: 1
        2.000 mm2 at pixel 4,3, down to 2.000 mm

      left thin spots: 1
        2.000 mm2 at pixel 1,3, down to 2.000 mm

      held at the minimum thickness: 1
        slot

      lugs removed: 2
        stud[1]: 1.000 mm2 at pixel 1,3
        stud[2]: nothing left

      lettering spoiled: 0

      """
  })
}

test "spoiled lettering is reported" with scenarios {
  with_tool(() => {
    write_file("marked", small_job + ` sunken mark depth 1 slope 1 text "A" height 9 at 2,2`)
    expect run_command("marked out --size 3").stdout.ends_with(", lettering spoiled 2\n")
    expect read_file("out/size-3-report.txt") is some(report)
      and report.contains("  mark (right)\n  mark (left)\n")
  })
}

test "--size draws only the sizes that it names" with scenarios {
  with_tool(() => {
    expect run_command("job out --size 6").stdout.starts_with("size 6:")
    expect read_file("out/size-3-report.txt") is none
    expect run_command("job out --size 7") == failure(2, "the job has no size 7")
  })
}

test "each kind of failure has its exit code" with scenarios {
  with_tool(() => {
    write_file("typo", small_job.replace("depth 9", "deep 9"))
    expect run_command("typo out") == failure(1, "line 6: expected `depth`, but found `deep`")
    write_file("far", small_job.replace("4,2", "4,1e9"))
    expect run_command("far out") == failure(1, "size 3: slot reaches too far from the sole")
    expect run_command("absent out") == failure(2, "\"absent\": no such file or folder")
    expect run_command("job typo").exit_code == 3
  })
}

test "the job file is never replaced" with scenarios {
  with_tool(() => {
    write_file("size-3-report.txt", small_job)
    expect run_command("size-3-report.txt .")
      == failure(3, "size-3-report.txt would replace the job file")
    expect read_file("size-3-report.txt") == small_job
  })
}

test "a run that fails partway leaves no report beside mixed pictures" with scenarios {
  with_tool(() => {
    write_file("out/size-3-report.txt", "an earlier run's")
    write_file("out/size-3-left-height.png/in-the-way", "")
    expect run_command("job out").exit_code == 3
    expect read_file("out/size-3-report.txt") is none
  })
}

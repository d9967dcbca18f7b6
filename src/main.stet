// tread JOB OUT
//
// Only this module touches files. The others turn a job's text into the bytes to write.
import cli
import io
import system
import ./jobs { Foot, Job, ShoeSize }
import ./parser
import ./pictures { Picture }
import ./plans { Plan }
import ./reports { Report }
import ./soles
import ./thickness

// Draws a tread pattern in each of a job's shoe sizes, and writes pictures and a report for each.
data Options {
  job: cli.File,      // the job file
  out: cli.File,      // the folder to write to
  sizes: List<Text>,  // draw only this size
}

Options is cli.Cli { job as "JOB", out as "OUT", sizes as "--size NAME" }

// Each case holds its message, and has its own exit code.
type Failure = bad_job(Text) | cannot_start(Text) | cannot_write(Text)

data OutputFile { name: Text, contents: List<u8> }

// The report is the last of the files.
data Output { files: List<OutputFile>, summary: Text }

fn report_name(size: ShoeSize) -> Text { "size-{size.name}-report.txt" }

// Returns the design with its base and its depths at the size's percent.
fn at_thickness_of(size: ShoeSize, design: Job) -> Job {
  thickness.applied(design, size.thickness) catch e {
    fail Failure.bad_job("size {size.name}: {e}")
  }
}

// Fails if any size is too thick or too thin, which has to be found before another is written.
fn check_thicknesses(design: Job) {
  for size in design.sizes {
    if size.has_own_thickness() { _ = at_thickness_of(size, design) }
  }
}

fn output_for(design: Job, size: ShoeSize) -> Output {
  if size.has_own_thickness() {
    draw(at_thickness_of(size, design), size)
  } else {
    draw(design, size)
  }
}

// The job has to be at the size's thickness already.
fn draw(job: Job, size: ShoeSize) -> Output {
  plan = Plan(job, size) catch e { fail Failure.bad_job("size {size.name}: {e}") }
  pair = soles.draw_pair(job, plan)
  var files = List<OutputFile>()
  for foot in Foot.all {
    for picture in Picture.all {
      files.push(OutputFile {
        name: "size-{size.name}-{foot.name}-{picture.name}.png",
        contents: picture.png(pair.sole(foot), job),
      })
    }
  }

  report = Report(job, size, plan, pair)
  files.push(OutputFile { name: report_name(size), contents: copy report.details.bytes })
  Output { files, summary: report.summary }
}

// Runs take turns, and the old report goes first and the new one comes last. So a report is never
// beside another run's pictures.
fn save(output: Output, size: ShoeSize, folder: Path, job_file: Path) {
  for file in output.files {
    if io.is_same_file("{folder}/{file.name}", job_file) {
      fail Failure.cannot_write("{file.name} would replace the job file")
    }
  }

  io.make_folders(folder)
  _lock = io.lock("{folder}/")
  io.remove("{folder}/{report_name(size)}")
  for file in output.files { io.save("{folder}/{file.name}", file.contents) }
}

fn run(options: Options) {
  source = io.read_text(options.job.path()) catch e { fail Failure.cannot_start("{e}") }
  job = parser.parse(source) catch e { fail Failure.bad_job("line {e.line}: {e.message}") }
  check_thicknesses(job)
  for name in options.sizes {
    if not job.sizes.any(size => size.name == name) {
      fail Failure.cannot_start("the job has no size {name}")
    }
  }

  for size in job.sizes {
    if not (options.sizes.is_empty() or options.sizes.has(size.name)) { continue }
    output = output_for(job, size)
    {
      save(output, size, options.out.path(), options.job.path())
      io.write_stdout("{output.summary}\n")
    } catch io.Error(e) {
      fail Failure.cannot_write("{e}")
    }
  }
}

fn main() -> u8 {
  options = cli.read<Options>("tread") catch e { return cli.report(e) }
  run(options) catch failure {
    return match failure {
      :bad_job(message) => report_error(1, message)
      :cannot_start(message) => report_error(2, message)
      :cannot_write(message) => report_error(3, message)
    }
  }

  0
}

fn report_error(exit_code: u8, message: Str) -> u8 {
  io.report(exit_code, "tread: {system.unquoted_line(message)}")
}

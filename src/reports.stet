// Words what was found about one size.
import ./jobs { Foot, Job, ShoeSize }
import ./plans { Plan }
import ./region { Region }
import ./soles { Pair, Sole, ThinSpot }
import ./trimming { RemovedLug }

pub data Report {
  summary: Text,  // one line, for the terminal
  details: Text,  // the whole report, for a file
}

pub fn Report.new(job: Job, size: ShoeSize, plan: Plan, pair: Pair) -> Report {
  claim every lug in plan.removed { result.details.contains(removal_text(lug, job)) }

  right = volume_text(pair.right, job)
  left = volume_text(pair.left, job)
  percent = if size.has_own_thickness() { ", thickness {size.thickness}%" } else { "" }
  var details = """
    size {size.name}: {size.length.to_fixed(1)} x {size.width.to_fixed(1)} mm{percent}
    images: {size.grid.width} x {size.grid.height} pixels of {millimeters(job.pixel)} mm
    right volume: {right}
    left volume: {left}

    """

  thin_counts = Foot.all.map(foot => {
    spots = pair.sole(foot).thin_spots(job.thin).map(spot => thin_spot_text(spot, job))
    add_section(edit details, "{foot.name} thin spots", spots)
    spots.size
  })

  held = job.shapes.filter(shape => shape.is_held()).map(shape => shape.name)
  add_section(edit details, "held at the minimum thickness", held)
  removed = plan.removed.map(lug => removal_text(lug, job))
  add_section(edit details, "lugs removed", removed)
  spoiled = plan.inscriptions
    .filter(text => not pair.shows(text))
    .map(text => "{text.name} ({text.foot.name})")
  add_section(edit details, "lettering spoiled", spoiled)
  var summary = "size {size.name}: right {right}, left {left}, lugs removed {removed.size}"
  summary.add(", thin spots {thin_counts[0]} and {thin_counts[1]}")
  if not spoiled.is_empty() { summary.add(", lettering spoiled {spoiled.size}") }
  Report { summary, details }
}

fn thin_spot_text(spot: ThinSpot, job: Job) -> Text {
  area = thousandths(area_of(spot.region, job))
  "{area} mm2 at {place_text(spot.region)}, down to {millimeters(spot.thinnest)} mm"
}

fn removal_text(lug: RemovedLug, job: Job) -> Text {
  what = match lug.removal {
    :nothing_left => "nothing left"
    :too_small(piece) => piece_text(piece, job)
    :too_narrow(piece) => "{piece_text(piece, job)}, too narrow"
  }

  rest = if lug.is_partly_kept { ", part of it stays" } else { "" }
  "{lug.name}: {what}{rest}"
}

// A speck shows as 0.001, since its area would round down to nothing.
fn piece_text(piece: Region, job: Job) -> Text {
  "{thousandths(max(area_of(piece, job), 1))} mm2 at {place_text(piece)}"
}

// Returns thousandths of a square millimeter. They're rounded down, so that a lug that's too small
// never looks large enough.
fn area_of(region: Region, job: Job) -> Int { region.area() * job.pixel * job.pixel / 1000 }

fn place_text(piece: Region) -> Text {
  (x, y) = piece.landmark() else panic("a connected piece has a pixel")
  "pixel {x},{y}"
}

fn add_section(edit details: Text, title: Str, lines: [Text]) {
  claim details.starts_with(old details) and every line in lines { details.contains(line) }

  details.add("\n{title}: {lines.size}\n")
  for line in lines { details.add("  {line}\n") }
}

fn volume_text(sole: Sole, job: Job) -> Text {
  cubic_millimeters = Int((sole.volume(job.pixel) + 500_000_000) / 1_000_000_000)
  "{thousandths(cubic_millimeters)} cm3"
}

fn millimeters(micrometers: u16) -> Text { thousandths(micrometers) }

fn thousandths(count: Int) -> Text { "{count / 1000}.{(count % 1000).zero_pad(3)}" }

// Words what was found about one size.
import ./jobs { Foot, Job, ShoeSize }
import ./plans { Plan }
import ./region { Region }
import ./soles { Pair, Sole }
import ./trimming { RemovedLug }

pub data Report {
  summary: Text,  // one line, for the terminal
  details: Text,  // the whole report, for a file
}

pub fn Report.new(job: Job, size: ShoeSize, plan: Plan, pair: Pair) -> Report {
  claim every lug in plan.removed { result.details.contains(removal_text(lug, job)) }

  right = volume_text(pair.right, job)
  left = volume_text(pair.left, job)
  percent = if size.thickness == 100 { "" } else { ", thickness {size.thickness}%" }
  var details = """
    size {size.name}: {size.length.to_fixed(1)} x {size.width.to_fixed(1)} mm{percent}
    images: {size.grid.width} x {size.grid.height} pixels of {millimeters(job.pixel)} mm
    right volume: {right}
    left volume: {left}

    """

  thin_counts = Foot.all.map(foot => {
    spots = pair.sole(foot).thin_spots(job.thin).map(spot => {
      "{region_text(spot.region, job)}, down to {millimeters(spot.thinnest)} mm"
    })

    add_section(edit details, "{foot.name} thin spots", spots)
    spots.size
  })

  held = job.shapes.filter(shape => shape.is_held()).map(shape => shape.name)
  add_section(edit details, "held at the minimum thickness", held)
  removed = plan.removed.map(lug => removal_text(lug, job))
  add_section(edit details, "lugs removed", removed)
  spoiled = plan.inscriptions
    .filter(text => not pair.shows(text))
    .map(text => "{text.name} ({text.foot.name})")
  add_section(edit details, "lettering spoiled", spoiled)
  var summary = "size {size.name}: right {right}, left {left}, lugs removed {removed.size}"
  summary.add(", thin spots {thin_counts[0]} and {thin_counts[1]}")
  if not spoiled.is_empty() { summary.add(", lettering spoiled {spoiled.size}") }
  Report { summary, details }
}

// A piece that has the area can only have been removed for its width. A speck's area would round
// down to nothing.
fn removal_text(lug: RemovedLug, job: Job) -> Text {
  has_area = not lug.remains.spans.is_empty() and lug.remains.area() >= job.lug_limits().area
  var text = "{lug.name}: {region_text(lug.remains, job, least_thousandths: 1)}"
  if has_area { text.add(", too narrow") }
  if lug.is_partly_kept { text.add(", part of it stays") }
  text
}

// The area is rounded down, so that a lug that's too small never looks large enough.
fn region_text(region: Region, job: Job, least_thousandths: Int = 0) -> Text {
  some((x, y)) = region.landmark() else return "nothing left"
  area = max(region.area() * job.pixel * job.pixel / 1000, least_thousandths)
  "{thousandths(area)} mm2 at pixel {x},{y}"
}

fn add_section(edit details: Text, title: Str, lines: [Text]) {
  claim details.starts_with(old details) and every line in lines { details.contains(line) }

  details.add("\n{title}: {lines.size}\n")
  for line in lines { details.add("  {line}\n") }
}

fn volume_text(sole: Sole, job: Job) -> Text {
  cubic_millimeters = Int((sole.volume(job.pixel) + 500_000_000) / 1_000_000_000)
  "{thousandths(cubic_millimeters)} cm3"
}

fn millimeters(micrometers: u16) -> Text { thousandths(micrometers) }

fn thousandths(count: Int) -> Text { "{count / 1000}.{(count % 1000).zero_pad(3)}" }

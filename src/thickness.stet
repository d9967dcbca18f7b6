// Makes the design thinner or thicker, for one size.
import ./jobs { Depth, Job, Micrometers, Percent, Shape }

// A design that can't be made at some thickness.
pub type Unmakeable = under_minimum | too_thick(Text)

Unmakeable is Shown {
  fn text(self) -> Text {
    match self {
      :under_minimum => "its thickness leaves the plain sole under the minimum"
      :too_thick(name) => "its thickness takes {name} over 65.535 mm"
    }
  }
}

// Returns the job as it would be with its base and every depth retyped at this percent.
pub fn applied(design: Job, percent: Percent) -> Job {
  base =
    Micrometers.of(scaled(design.base, percent)) else fail Unmakeable.too_thick("the plain sole")
  if base < design.minimum { fail Unmakeable.under_minimum }

  var job = Job { ..design, base, shapes: [] }
  for shape in design.shapes {
    asked_depth = scaled(shape.asked_depth, percent)
    from = job.level_under(shape.parent)
    level = jobs.face_level(shape.direction, from, asked_depth, job.minimum)
      else fail Unmakeable.too_thick(shape.name)
    job.shapes.push(Shape { ..shape, asked_depth, level, from })
  }

  job
}

// Rounds to the nearest micrometer, with halves going up, and never to nothing.
fn scaled(micrometers: Depth, percent: Percent) -> Depth {
  max(Int((i128(micrometers) * percent + 50) / 100), 1)
}

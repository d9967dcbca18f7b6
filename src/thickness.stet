// Makes the design thinner or thicker, for one size.
import ./jobs { Depth, Job, Micrometers, Percent, Shape }

// A design that can't be made at some thickness.
pub type Unmakeable = under_minimum | too_thick(Text)

Unmakeable is Shown {
  fn text(self) -> Text {
    match self {
      :under_minimum => "its thickness leaves the plain sole under the minimum"
      :too_thick(name) => "its thickness takes {name} over 65.535 mm"
    }
  }
}

// Returns the job as it would be with its base and every depth retyped at this percent.
pub fn applied(design: Job, percent: Percent) -> Job {
  claim if succeeds {
    identical(result, Job { ..design, base: result.base, shapes: result.shapes })
  }

  claim if succeeds { is_scaled(result.base, design.base, percent) }
  claim if succeeds {
    result.shapes.size == design.shapes.size and every i, shape in design.shapes {
      is_retyped(result.shapes[i], shape, percent)
        and is_measured(result.shapes[i], result.shapes[..i], result.base, design.minimum)
    }
  }

  // However thin the size, neither its plain sole nor any face is under the design's minimum.
  claim if succeeds {
    result.base >= design.minimum and every shape in result.shapes { shape.level >= design.minimum }
  }

  base =
    Micrometers.of(scaled(design.base, percent)) else fail Unmakeable.too_thick("the plain sole")
  if base < design.minimum { fail Unmakeable.under_minimum }

  var job = Job { ..design, base, shapes: [] }
  for shape in design.shapes {
    asked_depth = scaled(shape.asked_depth, percent)
    from = job.level_under(shape.parent)
    level = jobs.face_level(shape.direction, from, asked_depth, job.minimum)
      else fail Unmakeable.too_thick(shape.name)
    job.shapes.push(Shape { ..shape, asked_depth, level, from })
  }

  job
}

// It's the nearest micrometer, with halves going up, or else one if that would be nothing.
spec fn is_scaled(sized: Int, designed: Int, percent: Int) -> Bool {
  hundredths = designed * percent
  if hundredths < 50 { sized == 1 } else { 100 * sized - 50 <= hundredths < 100 * sized + 50 }
}

// Its depth is scaled, and only its levels follow from that.
spec fn is_retyped(sized: Shape, designed: Shape, percent: Int) -> Bool {
  is_scaled(sized.asked_depth, designed.asked_depth, percent) and identical(sized, Shape {
    ..designed,
    asked_depth: sized.asked_depth,
    level: sized.level,
    from: sized.from,
  })
}

// Its face is its depth from the plain sole, or from the face that it's on, unless it's a groove
// that the minimum stops.
spec fn is_measured(shape: Shape, earlier: [Shape], base: u16, minimum: u16) -> Bool {
  is_from_its_parent = if shape.parent is some(parent) {
    earlier.get(parent) is some(under) and shape.from == under.level
  } else {
    shape.from == base
  }

  is_from_its_parent and match shape.direction {
    :raised => shape.level == shape.from + shape.asked_depth
    :sunken => shape.level == max(shape.from - shape.asked_depth, Int(minimum))
  }
}

fn scaled(micrometers: Depth, percent: Percent) -> Depth {
  claim is_scaled(result, micrometers, percent)

  max(Int((i128(micrometers) * percent + 50) / 100), 1)
}

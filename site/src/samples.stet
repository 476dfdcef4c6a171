// The feathers that are on the table at a first visit.
import ./blend { ramp }
import ./design { Design }
import ./dye { Dye }
import ./feather { Feather, Softness }
import ./point { Point }
import ./shaft { Shaft }

// `tilt` is the angle from upright at the base. `curl` is a turn that's spread along the shaft, and
// `crook` is a sharp one, two thirds of the way up.
data Sample {
  dye: Dye,
  softness: Softness = 0.0,
  x: F64,
  length: F64,
  tilt: F64,
  curl: F64,
  crook: F64 = 0.0,
}

const samples = [
  Sample { dye: :swan, softness: 0.5, x: 45, length: 470, tilt: 0.1, curl: 0.3 },
  Sample { dye: :flamingo, softness: 1, x: 135, length: 440, tilt: 0.42, curl: 1.0 },
  Sample { dye: :pheasant, x: -225, length: 410, tilt: -0.6, curl: -0.3 },
  Sample { dye: :jay, x: -150, length: 530, tilt: -0.27, curl: -0.1, crook: -0.85 },
  Sample { dye: :peacock, softness: 0.2, x: -55, length: 530, tilt: -0.08, curl: 0.15 },
]

pub fn sample_design() -> Design {
  var design = Design()
  for sample in samples {
    design.put(Feather.grow(design.next_id(), sample.shaft(), sample.softness, dye: sample.dye))
  }

  design
}

fn Sample.shaft(self) -> Shaft {
  base = Point { x: @x, y: 295 }
  upright = Shaft.through([base, base - Point { y: @length }])
  upright.turned_by(along => @tilt + @curl * along * along + @crook * ramp(0.56, 0.78, along))
}

test "the samples show each kind of feather, and a bend's gaps" {
  feathers = sample_design().feathers
  expect feathers.map(feather => feather.kind()) == [:soft, :plume, :quill, :quill, :quill]
  expect feathers[2].gap_count() == 0 and feathers[3].gap_count() >= 2
}

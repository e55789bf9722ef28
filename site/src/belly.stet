// The one thing that he can't disguise, apart from his tail.
import shading { Vec2, exp, vec2 }
import ./pigments { shell, sumi }
import ./routes { Stance, bow }
import ./sketch { Sketch }
import ./strokes { Rung }

pub data Belly { center: Vec2, radius: F32 }

pub fn Belly.new(x: F32, y: F32, radius: F32) -> Belly { Belly { center: vec2(x, y), radius } }

// Gives a finished drawing a pale patch with a crease under it, and swells it out around that.
pub fn Belly.round_out(self, edit sketch: Sketch) {
  aside = vec2(@radius * 0.8, 0)
  sketch.haze([@center - aside, @center + aside], @radius * 1.5, shell, 0.26)
  low = @center + vec2(0, @radius * 0.4)
  crease = bow(low - aside * 0.7, low + aside * 0.7, @radius * 0.25)
  sketch.brush(crease, @radius * 0.06, sumi, strength: 0.22)

  on_paper = @placed(sketch.stance)
  for edit sweep in sketch.sweeps {
    for edit rung in sweep.rungs {
      left = on_paper.swell(rung.center - rung.reach)
      right = on_paper.swell(rung.center + rung.reach)
      rung = Rung { ..rung, center: left.mix(right, 0.5), reach: (right - left) / 2 }
    }
  }
}

pub fn Belly.placed(self, stance: Stance) -> Belly {
  Belly { center: stance.place(@center), radius: @radius * stance.scale }
}

// It swells mostly sideways, so that a thing still stands on its shelf.
fn Belly.swell(self, point: Vec2) -> Vec2 {
  offset = point - @center
  nearness = exp(-(offset / vec2(1.9, 0.9) / @radius).length_squared())
  point + offset * vec2(0.22, 0.07) * nearness
}

// What a sneeze leaves behind: a patch of white, in the shape that he was.
import ./likeness { Likeness }
import ./pigments { shell, stone }
import ./strokes { Paint, Stroke }

// `filling` is the copy that the painter will put there.
pub type Gap { pub readonly blank: List<Stroke>, pub readonly filling: List<Stroke> }
  // Only solid paint leaves a gap. That's spelled out here, so that this checks `is_solid` too.
  claim identical(@blank, @filling.filter(stroke => stroke.paint.bleed == 0).map(whitened))

pub fn Gap.new(likeness: Likeness) -> Gap {
  claim identical(result.filling, likeness.strokes())

  filling = likeness.strokes()
  blank = filling.filter(stroke => stroke.is_solid()).map(whitened)
  Gap { blank, filling }
}

// Lines leave a gray trace, so that the shape can be made out even on bare paper.
fn whitened(stroke: Stroke) -> Stroke {
  claim identical(result, Stroke { ..stroke, paint: result.paint })

  color = if stroke.paint.cover > 0 { shell } else { shell.mix(stone, 0.55) }
  Stroke { ..stroke, paint: Paint { ..stroke.paint, color } }
}

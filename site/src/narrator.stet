// The words under the painting.
import ./shapes { Shape }
import ./world { News }

pub const opening = "Bare paper, and a wet brush."

pub const longest = caption(:signed)

// It never says what he has turned into, since that would spoil the hunt.
pub fn caption(news: News) -> Text {
  match news {
    :opened => "Everyone has a spring cold, and the kettle has a tail."
    :sneezed(who, burst) => "The {who.title} {who.force.verb}, and the {burst.noun} takes wing!"
    :found_gap(shape) => "The painter finds a gap in the shape of {one(shape)}."
    :copied(shape) => "Now there's a real {shape.noun}. But where is he?"
    :caught(shape) => "Found him! He insists that he's {one(shape)}."
    :only_a_copy(shape) => "That's only {one(shape)}, if a plump one."
    :signed => "The inn is furnished and the painter has signed it. He's still in there."
  }
}

fn one(shape: Shape) -> Text {
  if shape.noun[0] is 'a' | 'e' | 'i' | 'o' | 'u' { "an {shape.noun}" } else { "a {shape.noun}" }
}

expect caption(:caught(:owl)) == "Found him! He insists that he's an owl."
expect caption(:sneezed(:cook, :moon)) == "The cook roars, and the moon takes wing!"

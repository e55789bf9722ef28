// The words under the painting.
import ./shapes { Force, Shape }
import ./tale { Tale }
import ./world { News }

pub const opening = "Bare paper, and a wet brush."

pub const longest = "{describe(:signed)} {no_room_for(:sniffle)}"

// The painter's news can come just after a sneeze's, so the advice stays for as long as he's in the
// hideout. That's seven seconds at least.
pub fn caption(news: News, story: Tale) -> Text {
  force = story.size_run_out() else return describe(news)
  "{describe(news)} {no_room_for(force)}"
}

fn no_room_for(force: Force) -> Text {
  "There's no room for more {force.name}-sized things, so try another nose."
}

// It never says what he has turned into, since that would spoil the hunt.
fn describe(news: News) -> Text {
  match news {
    :opened => "Everyone has a spring cold, and the kettle has a tail."
    :sneezed(who, burst) => "The {who.title} {who.force.verb}, and the {burst.noun} takes wing!"
    :found_gap(shape) => "The painter finds a gap in the shape of {one(shape)}."
    :copied(shape) => "Now there's a real {shape.noun}. But where is he?"
    :caught(shape) => "Found him! He insists that he's {one(shape)}."
    :only_a_copy(shape) => "That's only {one(shape)}, if a plump one."
    :signed => "The inn is furnished and the painter has signed it. He's still in there."
  }
}

fn one(shape: Shape) -> Text {
  if shape.noun[0] is 'a' | 'e' | 'i' | 'o' | 'u' { "an {shape.noun}" } else { "a {shape.noun}" }
}

expect describe(:caught(:owl)) == "Found him! He insists that he's an owl."
expect describe(:sneezed(:cook, :moon)) == "The cook roars, and the moon takes wing!"

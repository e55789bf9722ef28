// The words under the painting.
import ./game
import ./shapes { Force, Shape }
import ./tale { Tale }
import ./visit { Event, Outcome }
import ./world { News, steps_a_second }

pub const opening = "Bare paper, and a wet brush."

pub const longest = "{describe(:signed)} {no_room_for(:sniffle)}"

// The total is seen for five seconds, even if a slow frame shows it a second late.
const steps_for_total = 6 * steps_a_second

// `latest` describes the latest event. A game's `total` is shown in its place for `steps_held`
// more.
pub type Narrator { latest: Text = opening, total: Text = "", steps_held: Size = 0 }

pub fn Narrator.new() -> Narrator { Narrator {} }

// `is_best` says whether a finished game has beaten the best.
pub fn Narrator.hear(edit self, event: Event, is_best: Bool = false) {
  @latest = describe_event(event, is_best)
  match event {
    :finished(_) => (@total, @steps_held) = (@latest, steps_for_total)
    :tale(_) => {}
    else => @steps_held = 0
  }
}

pub fn Narrator.step(edit self) {
  if @steps_held > 0 { @steps_held -= 1 }
}

// The painter's news can come just after a sneeze's, so the advice stays for as long as he's in the
// hideout. That's seven seconds at least. In a game it would give him away.
pub fn Narrator.caption(self, story: Tale, is_playing: Bool = false) -> Text {
  words = if @steps_held > 0 { @total } else { @latest }
  if is_playing { return words }
  force = story.size_to_advise_against() else return words
  "{words} {no_room_for(force)}"
}

fn no_room_for(force: Force) -> Text {
  "There's no room for more {force.name}-sized things, so try another nose."
}

fn describe_event(event: Event, is_best: Bool) -> Text {
  match event {
    :tale(news) => describe(news)
    :hiding(round) => "The screens slide shut for round {round}. No peeking!"
    :seeking(round) =>
      "Round {round} of {game.rounds}. You have {game.seconds_to_seek} seconds to find him."
    :round_over(outcome) => describe_outcome(outcome)
    :finished(total) => {
      ending = if is_best { ", which beats your best!" } else { "." }
      "You scored {total} out of {game.most_points}{ending}"
    }
    :stopped => "The game is stopped, and the tale goes on."
  }
}

fn describe_outcome(outcome: Outcome) -> Text {
  tapped = if outcome.tap is some(news) { "{describe(news)} " } else { "" }
  missed = if outcome.score == 0 { "Time's up! He was {one(outcome.shape)}. " } else { "" }
  "{tapped}{missed}Round {outcome.round} scores {outcome.score}."
}

// It never says what he has turned into, since that would spoil the hunt.
fn describe(news: News) -> Text {
  match news {
    :opened => "Everyone has a spring cold, and the kettle has a tail."
    :sneezed(who, burst) => "The {who.title} {who.force.verb}, and the {burst.noun} takes wing!"
    :found_gap(shape) => "The painter finds a gap in the shape of {one(shape)}."
    :copied(shape) => "Now there's a real {shape.noun}. But where is he?"
    :caught(shape) => "Found him! He insists that he's {one(shape)}."
    :only_a_copy(shape) => "That's only {one(shape)}, if a plump one."
    :signed => "The inn is furnished and the painter has signed it. He's still in there."
  }
}

fn one(shape: Shape) -> Text {
  if shape.noun[0] is 'a' | 'e' | 'i' | 'o' | 'u' { "an {shape.noun}" } else { "a {shape.noun}" }
}

expect describe(:caught(:owl)) == "Found him! He insists that he's an owl."
expect describe(:sneezed(:cook, :moon)) == "The cook roars, and the moon takes wing!"

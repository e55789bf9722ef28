// How many steps the world takes for a frame, or for an absence. Steps are all the same length,
// whatever the frame rate.
import ./world { step_seconds, steps_a_second }

// In steps. Most screens' frames are a step or half a step apart, give or take a little. Starting a
// quarter of a step in keeps them clear of the moments when a step falls due, so that this jitter
// doesn't give one frame no steps and the next two.
const head_start = 0.25

// A slow frame gets only so many steps. A game gets more, so that its clock keeps time on a slow
// GPU.
const most_steps = 15
const most_steps_in_game = 60

// Any more is dropped, so that a lunch break doesn't spend the whole painting.
const longest_absence = 2m

// `last_frame` is in milliseconds, as the browser gives it. The others are in seconds: `on_show` is
// how long the page has been seen since that frame, and `unspent` is what earlier ones left over.
pub type Pace { last_frame: F64, on_show: F64 = 0, unspent: F64 = head_start * step_seconds }

pub fn Pace.new(first_frame: F64) -> Pace { Pace { last_frame: first_frame } }

// If the last frame was never ended, as while there's no GPU, its time is dropped.
pub fn Pace.begin_frame(edit self, now: F64) {
  @on_show = (now - replace(edit @last_frame, now)) / 1000.0
}

// An absence gets steps of its own, so it mustn't count toward this frame's too.
pub fn Pace.leave_out(edit self, absence: Duration) {
  @on_show = max(@on_show - absence.float_seconds(), 0.0)
}

// Returns the number of steps that are due in this frame. A slow one leaves the head start over.
pub fn Pace.end_frame(edit self, is_playing: Bool) -> Int {
  most = if is_playing { most_steps_in_game } else { most_steps }
  @unspent = min(@unspent + @on_show, (F64(most) + head_start) * step_seconds)
  var steps = 0
  while @unspent >= step_seconds {
    @unspent -= step_seconds
    steps += 1
  }

  steps
}

pub fn steps_missed_in(absence: Duration) -> Int {
  min(absence, longest_absence) * steps_a_second / 1s
}

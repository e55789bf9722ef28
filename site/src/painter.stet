// The painter, of whom we see only the brush.
import ./brush { Brush }
import ./strokes { Stroke }

// Paint that's meant to move, such as a guest's, stays wet and isn't left on the paper.
// A copy dries only when it's done, since it has to be seen on top of the gap that it's filling.
pub type Finish = dries | dries_when_done | stays_wet

// `pace` is in strokes a second, and the brush takes `approach` seconds to get there.
data Job { strokes: List<Stroke>, finish: Finish, pace: F32, approach: F32, laid: Size = 0 }
  where laid <= strokes.size

pub type Painter {
  pub readonly finished: List<Stroke> = [],
  job: Job? = none,
  pub readonly brush: Brush = Brush {},
}

pub spec fn only_adds(before: [Stroke], after: [Stroke]) -> Bool {
  before.size <= after.size and every k in 0..before.size { identical(after[k], before[k]) }
}

pub fn Painter.new() -> Painter { Painter {} }

pub fn Painter.is_idle(self) -> Bool { @job is none }

// The job in hand is these strokes, which will dry together once they're all down.
pub spec fn Painter.is_copying(self, work: [Stroke]) -> Bool {
  @job is some(job) and job.finish == :dries_when_done and identical(job.strokes, work)
}

pub fn Painter.begin(edit self, take work: List<Stroke>, finish: Finish, seconds: F32) {
  require @is_idle()
  claim identical(@finished, old @finished)

  distance = work.first().map(stroke => (stroke.center() - @brush.tip).length()) else 0
  pace = F32(work.size) / seconds
  @job = Job { strokes: work, finish, pace, approach: min(distance / 1800, 0.4) }
}

// Paints for a moment, and returns true if that completes the job.
pub fn Painter.step(edit self, seconds: F32) -> Bool {
  // Finished paint stays put.
  claim only_adds(old @finished, @finished)

  edit job = @job else {
    @brush.glide(brush.rest, seconds * 1.6, lift: 1)
    return false
  }

  if job.laid == job.strokes.size {
    if job.finish == :dries_when_done { @finished.extend(job.strokes) }
    @job = none
    return true
  }

  if job.approach > 0 {
    job.approach -= seconds
    @brush.glide(job.strokes[0].center(), seconds * 10, lift: 1)
    return false
  }

  due = job.laid + (job.pace * seconds).round().to_int_clamped(1, job.strokes.size - job.laid)
  if job.finish == :dries { @finished.extend(job.strokes[job.laid..due]) }
  job.laid = due
  @brush.glide(job.strokes[due - 1].to.center, seconds * 32, lift: 0)
  @brush.load = job.strokes[due - 1].paint.color
  false
}

// As much as has been painted of something that stays wet.
pub fn Painter.wet(self) -> List<Stroke> {
  if @job is some(job) and job.finish != :dries { job.strokes[..job.laid] } else { [] }
}

// The rules of hide and seek: its rounds, its clock and its scores. visit.stet plays it in an inn.
import ./world { steps_a_second }

pub const rounds = 5
pub const seconds_to_seek = 40
pub const most_points = rounds * seconds_to_seek

// In seconds.
pub const cost_of_copy = 5
pub const cost_of_hint = 15

pub type Round = Int where 1 <= it <= rounds
pub type Score = Int where 0 <= it <= seconds_to_seek
pub type Total = Int where 0 <= it <= most_points

// A round goes through the first five in order. The first three are named for what the screens do.
pub table Phase | steps: Int {
  closing       | steps_a_second * 6 / 5
  shut          | steps_a_second
  opening       | steps_a_second
  seeking       | steps_a_second * seconds_to_seek
  ringed        | steps_a_second * 3
  over          | 1
}

// The clock counts the world's steps, so that it has nothing to round.
pub type Game {
  pub readonly round: Round = 1,
  pub readonly phase: Phase = :closing,
  pub readonly steps_left: Int = Phase.closing.steps,
  pub readonly scores: List<Score> = [],
}
  claim 1 <= @steps_left <= @phase.steps
  // Each round has one score, from the moment that he's ringed.
  claim @scores.size == if @phase is :ringed | :over { @round } else { @round - 1 }
  claim if @phase == :over { @round == 5 }
  // A score is never changed, and only catching him adds points.
  claim every method {
    (old @scores).size <= @scores.size and @scores[..(old @scores).size] == old @scores
  }
  claim every pub method except [win] { @scores == old @scores or @scores == old @scores + [0] }

pub fn Game.new() -> Game { Game {} }

pub fn Game.total(self) -> Total { @scores.sum() }

// There's none until every round has scored.
pub fn Game.final_total(self) -> Total? {
  if @scores.size == rounds { @total() } else { none }
}

// The seconds left for seeking, rounded up. Once he's ringed, the clock has stopped at the score.
pub fn Game.seconds_left(self) -> Score {
  claim if @phase == :seeking { (result - 1) * 60 < @steps_left <= result * 60 }

  match @phase {
    :closing | :shut | :opening => seconds_to_seek
    :seeking => @steps_left.ceil_div(steps_a_second)
    :ringed | :over => @scores[@round - 1]
  }
}

// How far the screens have slid, from 0 when they're out of sight to 1 when they meet.
pub fn Game.screens_shut(self) -> F32 {
  share_left = F32(@steps_left) / F32(@phase.steps)
  match @phase {
    :closing => 1 - share_left
    :shut => 1
    :opening => share_left
    :seeking | :ringed | :over => 0
  }
}

pub fn Game.step(edit self) {
  // The screens never open without having met.
  claim if old @phase == :closing { @phase is :closing | :shut }
  claim if @phase == :shut { old @phase is :closing | :shut }

  @spend(1)
}

pub fn Game.charge(edit self, seconds: Size) {
  proved require @phase == :seeking
  claim if old @steps_left > seconds * 60 {
    identical(self, Game { ..old self, steps_left: @steps_left })
      and @steps_left == old @steps_left - seconds * 60
  } else {
    @phase == :ringed and @scores == old @scores + [0]
  }

  @spend(seconds * steps_a_second)
}

// He has been tapped.
pub fn Game.win(edit self) {
  proved require @phase == :seeking
  claim @phase == :ringed and @scores == old @scores + [old @seconds_left()]
  claim @total() > old @total()

  @scores.push(@seconds_left())
  (@phase, @steps_left) = (:ringed, Phase.ringed.steps)
}

// What's left over when a phase runs out isn't taken from the next.
fn Game.spend(edit self, steps: Int) {
  proved require steps >= 0

  if steps < @steps_left {
    @steps_left -= steps
    return
  }

  match @phase {
    :closing => @phase = :shut
    :shut => @phase = :opening
    :opening => @phase = :seeking
    :seeking => {
      @scores.push(0)
      @phase = :ringed
    }
    :ringed if @round < rounds => (@round, @phase) = (@round + 1, :closing)
    :ringed | :over => @phase = :over
  }

  @steps_left = @phase.steps
}

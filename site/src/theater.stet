// Runs a visit: steps it 60 times a second, draws it at each frame, and keeps what the page says.
import browser
import gpu
import graphics
import shading { vec2 }
import ./controls { Request }
import ./easel { Easel }
import ./narrator { Narrator }
import ./pace { Pace, steps_missed_in }
import ./scorebook
import ./screens { Screens }
import ./sound
import ./visit { Event, Visit }
import ./world { World }

pub data Tally { painted: Size = 0, to_furnish: Size = 0, finds: Size = 0 }

// How a game stands.
pub data Board { round: Int, seconds_left: Int, score: Int }

pub var has_gpu: Bool? = none
pub var caption: Text = narrator.opening
pub var tally = Tally {}
pub var is_open = false
pub var board: Board? = none
pub live is_playing = @board is not none

var easel = Easel()
var teller = Narrator()

// They're painted for the first game.
var screens: Screens? = none

// A browser may take its GPU away, as after a long sleep, and then have none for a while. Only the
// easel goes with it, so the painting carries on from where it was.
task find_gpu {
  loop {
    @has_gpu = await gpu.start()
    if @has_gpu == true {
      await gpu.lost()
      @has_gpu = none
      @easel = Easel()
    }

    await sleep(2s)
  }
}

pub fn play(canvas: HTMLCanvasElement, seed: Int) {
  var visit = Visit(seed)
  (@easel, @teller) = (Easel(), Narrator())
  report(visit)
  controls.reset_for_new_inn()
  var pace = Pace(await Window.next_frame())
  loop {
    now = await Window.next_frame()
    pace.begin_frame(now)
    if @has_gpu == true {
      play_frame(canvas, edit visit, edit pace)
    } else {
      wait_for_gpu(edit visit)
    }
  }
}

fn play_frame(canvas: HTMLCanvasElement, edit visit: Visit, edit pace: Pace) {
  while controls.take_request() is some(request) { obey(edit visit, edit pace, request) }
  for _ in 0..pace.end_frame(visit.is_playing()) { take_step(edit visit) }
  report(visit)
  draw(canvas, visit)
}

// A game that can't be seen can only be stopped. Outside one, requests keep until the GPU is back.
fn wait_for_gpu(edit visit: Visit) {
  while visit.is_playing() and controls.take_request() is some(request) {
    if request == :stop_game and visit.stop_game() is some(event) { tell(event) }
  }

  report(visit)
}

fn obey(edit visit: Visit, edit pace: Pace, request: Request) {
  match request {
    :tap(at, reach) => if visit.tap(at, reach: reach) is some(event) { tell(event) }
    :breeze => visit.call_breeze()
    :hint => {
      if visit.takes_hints() { controls.zoom_out() }
      if visit.hint() is some(event) { tell(event) }
    }
    :start_game => if visit.start_game() is some(event) { tell(event) }
    :stop_game => if visit.stop_game() is some(event) { tell(event) }
    :catch_up(absence) => {
      pace.leave_out(absence)
      catch_up(edit visit, absence)
    }
  }
}

fn take_step(edit visit: Visit) {
  if controls.hand.held is some(at) { visit.shed_pollen(at) }
  @teller.step()
  for event in visit.step() { tell(event) }
}

// A hidden tab gets no frames, so this takes the very steps that it missed. A game misses none.
fn catch_up(edit visit: Visit, absence: Duration) {
  claim sound.play never called and World.shed_pollen never called
  claim if old visit.is_playing() { identical(visit, old visit) }

  if visit.is_playing() { return }
  for _ in 0..steps_missed_in(absence) {
    @teller.step()
    for event in visit.step() { @teller.hear(event) }
  }
}

// Passes on an event that happens while the person is watching.
fn tell(event: Event) {
  keep_score(event)
  narrate(event)
  show_whole_sheet_for(event)
  play_sound_for(event)
}

fn keep_score(event: Event) {
  if event is :round_over(outcome) and outcome.total is some(total) { scorebook.enter(total) }
}

fn narrate(event: Event) {
  is_best = event is :finished(_) and scorebook.confirm_new_best()
  @teller.hear(event, is_best: is_best)
}

fn show_whole_sheet_for(event: Event) {
  if event is :hiding(_) | :seeking(_) | :round_over(_) { controls.zoom_out() }
}

fn play_sound_for(event: Event) {
  if event is :tale(news) { sound.play(news) }
  if event is :round_over(outcome) and outcome.tap is some(news) { sound.play(news) }
}

// Brings the page's words and controls up to date.
fn report(visit: Visit) {
  inn = visit.inn
  words = @teller.caption(inn.tale, is_playing: visit.is_playing())
  if words != @caption { @caption = words }
  counts = Tally {
    painted: inn.tale.painted,
    to_furnish: inn.tale.to_furnish,
    finds: inn.learning.finds,
  }

  if counts != @tally { @tally = counts }
  standing = visit.game.map(now => Board {
    round: now.round,
    seconds_left: now.seconds_left(),
    score: now.total(),
  })

  if standing != @board { @board = standing }
  if inn.is_open() != @is_open { @is_open = inn.is_open() }
  controls.allow_pollen(not visit.is_playing())
}

fn draw(canvas: HTMLCanvasElement, visit: Visit) {
  graphics.resize_to_display(canvas)
  controls.resize(vec2(F32(canvas.client_width), F32(canvas.client_height)))
  camera = controls.hand.viewpoint.camera(vec2(F32(canvas.width), F32(canvas.height)))
  var moving = visit.inn.moving_strokes()
  if visit.game is some(now) {
    if @screens is none { @screens = Screens() }
    if @screens is some(painted) { moving.append(painted.strokes(now.screens_shut())) }
  }

  @easel.show(canvas, camera, visit.inn.painter.finished, moving)
}

// Runs a world: steps it 60 times a second, draws it at each frame, and keeps what the page says.
import browser
import gpu
import graphics
import shading { vec2 }
import ./controls { Request }
import ./easel { Easel }
import ./narrator
import ./sound
import ./world { News, World, step_seconds, steps_a_second }

// Any more is dropped, so that a lunch break doesn't spend the whole painting.
const longest_absence = 2m

pub data Tally { painted: Size = 0, to_furnish: Size = 0, finds: Size = 0 }

pub var has_gpu: Bool? = none
pub var caption: Text = narrator.opening
pub var tally = Tally {}

var easel = Easel()

// A browser may take its GPU away, as after a long sleep, and then have none for a while. Only the
// easel goes with it, so the painting carries on from where it was.
task find_gpu {
  loop {
    @has_gpu = await gpu.start()
    if @has_gpu == true {
      await gpu.lost()
      @has_gpu = none
      @easel = Easel()
    }

    await sleep(2s)
  }
}

pub fn play(canvas: HTMLCanvasElement, seed: Int) {
  var world = World(seed)
  (@easel, @caption) = (Easel(), narrator.opening)
  controls.reset_view()
  _ = controls.take_requests()  // Those were meant for the last inn.
  var last_frame = await Window.next_frame(), unspent = step_seconds / 4.0
  loop {
    now = await Window.next_frame()
    since_frame = (now - replace(edit last_frame, now)) / 1000.0
    if @has_gpu != true { continue }

    var on_show = since_frame
    for request in controls.take_requests() {
      obey(edit world, request)
      if request is :catch_up(absence) { on_show = max(on_show - absence.float_seconds(), 0.0) }
    }

    // Steps are all the same length, and a slow frame gets only so many.
    unspent = min(unspent + on_show, 15.25 * step_seconds)
    while unspent >= step_seconds {
      if controls.hand.held is some(at) { world.shed_pollen(at) }
      for news in world.step(F32(step_seconds)) { tell(news, world) }
      unspent -= step_seconds
    }

    keep_tally(world)

    draw(canvas, world)
  }
}

fn obey(edit world: World, request: Request) {
  match request {
    :tap(at) => if world.tap(at) is some(news) { tell(news, world) }
    :breeze => world.call_breeze()
    :hint => {
      controls.zoom_out()
      world.hint()
    }
    :catch_up(absence) => catch_up(edit world, absence)
  }
}

// A hidden tab gets no frames, so this takes the very steps that it missed.
fn catch_up(edit world: World, absence: Duration) {
  claim sound.play never called and World.shed_pollen never called

  for _ in 0..min(absence, longest_absence) * steps_a_second / 1s {
    for news in world.step(F32(step_seconds)) { @caption = narrator.caption(news, world.tale) }
  }
}

fn keep_tally(world: World) {
  now = Tally { painted: world.tale.painted, to_furnish: world.tale.to_furnish, finds: world.finds }
  if now != @tally { @tally = now }
}

fn tell(news: News, world: World) {
  @caption = narrator.caption(news, world.tale)
  sound.play(news)
}

fn draw(canvas: HTMLCanvasElement, world: World) {
  graphics.resize_to_display(canvas)
  controls.resize(vec2(F32(canvas.client_width), F32(canvas.client_height)))
  camera = controls.hand.viewpoint.camera(vec2(F32(canvas.width), F32(canvas.height)))
  @easel.show(canvas, camera, world.painter.finished, world.moving_strokes())
}

// The page: the painting, with a caption and a few buttons under it.
import browser
import icons { Icon }
import router
import extra/gestures
import ./controls
import ./game
import ./narrator
import ./scorebook
import ./sound
import ./theater { Tally }

// A browser may keep the page when it's left for another. Back would then look like the end of
// an absence, where it should start from bare paper.
task start_afresh_if_kept {
  await Window.wait_for(["pagehide"])
  await Window.wait_for(["pageshow"])
  Nav.reload()
}

// Whether the browser is showing only part of the page, as it does after a pinch on a trackpad.
var is_enlarged = false

fn watch_for_enlarging(page: HTMLElement) {
  screen = window.visual_viewport else return
  measure(page, screen)
  screen.on_resize(_ => measure(page, screen))
}

// The page's width has been rounded.
fn measure(page: HTMLElement, screen: VisualViewport) {
  @is_enlarged = screen.width < F64(page.client_width - 1)
}

// The seed is kept in the address, so that an inn can be shared or visited again.
view Page(edit seed: Int? = none) at "/" {
  var screen: HTMLCanvasElement? = none
  var is_aiming = false

  // Of the Tab that gives it the focus, the canvas hears only the keyup.
  fn show_cross(event: KeyEvent) {
    if event.key is not "Control" | "Alt" | "Meta" | "Shift" { @is_aiming = true }
  }

  task play {
    run while @screen is some(canvas)
    restart on @seed

    if @seed is some(number) {
      await theater.play(canvas, number)
    } else {
      @seed = Random.below(1_000_000)
    }
  }

  <title>"The Inn of Sneezes"</title>
  <main class.enlarged={@is_enlarged} on.mount={watch_for_enlarging(element)}>
    <div class="painting">
      <canvas
        role="img"
        aria-label="A brush painting of an inn and its garden, where a tanuki is hiding as one of the things"
        tabindex="0"
        on.mount={@screen = element}
        on.pointerdown={
          @is_aiming = false
          controls.press(event)
        }
        on.pointermove={controls.move(event)}
        on.pointerup={controls.lift(event)}
        on.pointercancel={controls.cancel(event)}
        on.contextmenu={event.prevent_default()}
        on.keydown={
          show_cross(event)
          controls.press_key(event)
        }
        on.keyup={show_cross(event)}
        on.blur={@is_aiming = false}
        on.wheel={
          if not @is_enlarged {
            event.prevent_default()
            controls.look(gestures.wheel(event, always_zooms: true))
          }
        }
      ></canvas>
      if @is_aiming { <Cross/> }
    </div>
    <footer>
      <Words is_aiming={@is_aiming}/>
      <div class="controls">
        <div class="game"><GameButton/><Scoreboard/></div>
        <div class="buttons">
          <button disabled={theater.is_playing} on.click={controls.ask(:breeze)}>
            <Icon name={icons.wind}/>"Breeze"
          </button>
          <button on.click={controls.ask(:hint)}><Icon name={icons.paw_print}/>"Hint"</button>
          <button aria-pressed={sound.is_on} on.click={sound.toggle()}>
            <Icon name={icons.volume_2}/>"Sound"
          </button>
          <button on.click={router.step("/")}><Icon name={icons.brush}/>"New inn"</button>
        </div>
      </div>
    </footer>
  </main>
}

// It's one button, and one width, so that it keeps the focus and nothing moves when a game begins.
view GameButton() {
  <button
    disabled={not theater.is_open}
    on.click={controls.ask(if theater.is_playing { :stop_game } else { :start_game })}
  >
    <Icon name={if theater.is_playing { icons.square } else { icons.eye_off }}/>
    <span class="stacked">
      <span>
        if theater.is_playing { "Stop" } else { "Hide and seek" }
      </span>
      <span class="spacer">"Hide and seek"</span>
    </span>
  </button>
}

// It isn't a live region, or a screen reader would read out every second.
view Scoreboard() {
  <dl>
    if theater.board is some(board) {
      <div><dt>"Round"</dt><dd>"{board.round} of {game.rounds}"</dd></div>
      <div><dt>"Seconds"</dt><dd><span role="timer">"{board.seconds_left}"</span></dd></div>
      <div><dt>"Score"</dt><dd>"{board.score}"</dd></div>
    }

    <div><dt>"Best"</dt><dd>"{scorebook.best_total}"</dd></div>
  </dl>
}

view Cross() {
  live at = controls.hand.aim_in_window()

  <div class="cross" style.left="{@at.x}%" style.top="{@at.y}%"><Icon name={icons.crosshair}/></div>
}

view Words(is_aiming: Bool) {
  <div class="words stacked">
    if theater.has_gpu == false {
      <p role="alert">"This painting needs a browser with WebGPU."</p>
    } else {
      <div>
        <p role="status">{theater.caption}</p>
        <Advice is_aiming={is_aiming} is_playing={theater.is_playing} tally={theater.tally}/>
      </div>
    }

    // These keep room for the most that's ever said, so that new words don't move the painting.
    for is_for_keys in [false, true] {
      for is_for_game in [false, true] {
        <div class="spacer">
          <p>{narrator.longest}</p>
          <Advice
            is_aiming={is_for_keys}
            is_playing={is_for_game}
            tally={Tally { painted: 99, to_furnish: 99, finds: 999 }}
          />
        </div>
      }
    }
  </div>
}

const costs = "A copy costs {game.cost_of_copy} seconds, and Hint {game.cost_of_hint}."

table how_to(is_aiming: Bool, is_playing: Bool) -> Text {
  false | false => "Drag pollen under a nose. Tap whatever has a tail. Scroll or pinch to look closer."
  true  | false => "The arrows move the cross. Press Enter on a nose or a tail, and + to look closer."
  false | true  => "Tap whatever has a tail. {costs} Drag to move."
  true  | true  => "The arrows move the cross, and Enter taps. {costs}"
}

view Advice(is_aiming: Bool, is_playing: Bool, tally: Tally) {
  <small>
    "{how_to(is_aiming, is_playing)} "
    <b>
      "{tally.painted} of {tally.to_furnish} copied, found {tally.finds.with_noun("time", "times")}"
    </b>
  </small>
}

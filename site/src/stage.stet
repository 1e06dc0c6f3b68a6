// The canvas, and the words that lie over it.
import browser
import ./cues
import ./game
import ./picture/scene

// More pixels than this to a CSS pixel would cost frames, and look no sharper.
const sharpest = 2.0

fn animate(canvas: HTMLCanvasElement) {
  pen = canvas.get_context("2d") else return
  var last_frame = await Window.next_frame()
  loop {
    now = await Window.next_frame()
    game.advance((now - last_frame) / 1000.0)
    last_frame = now
    fit(canvas)
    scene.draw(pen, game.run)
  }
}

fn fit(canvas: HTMLCanvasElement) {
  ratio = min(window.device_pixel_ratio, sharpest)
  width = (F64(canvas.client_width) * ratio).to_int_clamped(1, 8000)
  height = (F64(canvas.client_height) * ratio).to_int_clamped(1, 8000)
  if canvas.width != width { canvas.width = width }
  if canvas.height != height { canvas.height = height }
}

// Something that works the press while it's held down.
pub view Holdable(children: view(), ...div) {
  <div
    on.pointerdown={if event.button == 0 { game.button_down("pointer {event.id}") }}
    // Listening for moves makes the element follow a pointer that slides off it.
    on.pointermove={}
    on.pointerup={game.button_up("pointer {event.id}")}
    on.pointercancel={game.pause()}
    on.contextmenu={if game.is_on_shift { event.prevent_default() }}
    // Without this, a phone would move a tap on the picture to a nearby button that ends the shift.
    on.click={}
    // Whatever hears clicks needs a role. This isn't a control, as keys have Space and the button.
    role="presentation"
    // A double click on Start may end here, as a hold. Without this, Stet takes that for a slip.
    data-allow-double-press=""
    class.holdable={game.is_on_shift}
    ...
  >
    children()
  </div>
}

pub view Stage() {
  <div class="stage" class.wrecked={game.run.shift.is_wrecked()}>
    <Holdable>
      <canvas
        role="img"
        aria-label="A printing press, with an old roll running and a fresh one beside it"
        on.mount={await animate(element)}
      ></canvas>
    </Holdable>
    <p class="cue" role="status" aria-live={if game.phase == :menu { "off" } else { "polite" }}>
      <span>{cues.words_for(game.run.shift)}</span>
    </p>
    if game.phase == :paused {
      <div class="paused">
        <h2>"Press stopped"</h2>
        <p>
          if game.is_taking_over {
            "Keep holding…"
          } else {
            if game.run.shift.is_held { "Hold" } else { "Press" }
            " Space or the picture to carry on."
          }
        </p>
        if game.can_clock_off {
          <button on.click={game.clock_off()}>"Clock off"</button>
        } else {
          <button on.click={game.show_menu(game.run.edition)}>"Give up this shift"</button>
        }
      </div>
    }
  </div>
}

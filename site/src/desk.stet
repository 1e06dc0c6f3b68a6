// The figures and the button that sit under the press during a shift.
import ./game
import ./stage { Holdable }

pub view Desk() {
  <div class="desk">
    <Holdable class="button-well"><BigButton/></Holdable>
  </div>
}

view BigButton() {
  live is_held = game.run.shift.is_held
  live label = match (game.phase, @is_held) {
    (:paused, true) => "Hold to carry on"
    (:paused, false) => "Press to carry on"
    (_, true) => "Let go to join"
    (_, false) => "Hold to spin"
  }

  <button
    class="plain big-button"
    class.held={@is_held and game.is_running}
    class.lit={@is_held and game.run.shift.is_safe_to_release()}
    autofocus
    on.keydown.enter={if not event.repeat { game.press(event.key) }}
  >
    {@label}
  </button>
}

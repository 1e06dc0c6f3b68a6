// The Flying Splice: join a fresh roll of paper to a press that's running at full speed.
import icons { Icon }
import ./desk { Desk }
import ./game
import ./menu { Briefing, Week }
import ./picture/ink { CanvasLettering, Lettering }
import ./report { Report }
import ./run { Run }
import ./sound { BrowserSpeaker, Speaker }
import ./stage { Stage }
import ./words

with Lettering = CanvasLettering {}, Speaker = BrowserSpeaker {}

// However long a frame took, the page hands the press no more than a tenth of a second at a time.
claim before Run.advance(seconds: step) { step <= 0.1 }

fn key_down(event: KeyEvent) {
  if not game.is_on_shift { return }
  if event.key == "Escape" { game.pause() }
  if event.key == " " {
    event.prevent_default()
    if not event.repeat { game.button_down(event.key) }
  }
}

fn key_up(event: KeyEvent) {
  // Some browsers would otherwise click whichever button has the focus.
  if event.key == " " and game.is_on_shift { event.prevent_default() }
  game.button_up(event.key)
}

view Page() {
  live edition = game.run.edition

  <main class="light" on.keydown={key_down(event)} on.keyup={key_up(event)}>
    <header id="masthead">
      <p class="dateline">"{words.day(@edition)}'s " <i>{@edition.title}</i></p>
      <h1>"The Flying Splice"</h1>
      <div class="tools">
        if game.is_running {
          <button class="ghost icon" aria-label="Pause" on.click={game.pause()}>
            <Icon name={icons.pause}/>
          </button>
        }
        <button
          class="ghost icon"
          aria-label="Mute"
          aria-pressed={sound.is_muted}
          on.click={sound.toggle()}
        >
          <Icon name={if sound.is_muted { icons.volume_x } else { icons.volume_2 }}/>
        </button>
      </div>
    </header>
    <Stage/>
    if game.phase == :menu {
      <Briefing edition={@edition}/>
      <Week chosen={@edition}/>
    } else {
      <Desk/>
    }
    if game.phase == :report { <Report edition={@edition} shift={game.run.shift}/> }
  </main>
}

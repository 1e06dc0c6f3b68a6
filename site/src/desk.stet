// The figures and the button that sit under the press during a shift.
import ./game
import ./rules/edition { Edition }
import ./rules/ledger { Ledger }
import ./stage { Holdable }
import ./words

pub view Desk() {
  <div class="desk">
    if game.run.shift.night is some(night) { <Standing allowance={night.allowance}/> }
    <div class="count">
      <p><strong>{game.run.shift.paper.web.copies}</strong> " good copies"</p>
      <Targets edition={game.run.edition}/>
    </div>
    <Account ledger={Ledger.of(game.run.shift.paper)}/>
    <Holdable class="button-well"><BigButton/></Holdable>
  </div>
}

// How a night is going.
view Standing(allowance: Int) {
  live is_over = game.run.shift.is_over_allowance()
  live wasted = words.tenths_as_meters(Ledger.of(game.run.shift.paper).wasted)

  <dl class="standing">
    <div><dt>"Roll"</dt><dd>{game.run.shift.paper.current + 1}</dd></div>
    <div><dt>"Speed"</dt><dd>{words.speed(game.run.shift.stride)}</dd></div>
    <div class.warning={@is_over}>
      <dt aria-live="polite">
        if @is_over { "Over the allowance!" } else { "Waste" }
      </dt>
      <dd>"{@wasted} of {allowance} m allowed"</dd>
    </div>
  </dl>
}

pub view Targets(edition: Edition) {
  <small class="targets">{words.targets(edition)}</small>
}

// Where the paper has gone, as a bar and as a sum.
pub view Account(ledger: Ledger) {
  <div class="account">
    <div class="bar" aria-hidden="true">
      <span class="printed" style.flex-grow={ledger.printed}></span>
      <span class="wasted" style.flex-grow={ledger.wasted}></span>
      <span class="remaining" style.flex-grow={ledger.remaining}></span>
    </div>
    <dl>
      <Amount class="printed" name="Printed" tenths={ledger.printed}/>
      <Amount class="wasted" name="+ Wasted" tenths={ledger.wasted}/>
      <Amount class="remaining" name="+ Remaining" tenths={ledger.remaining}/>
      <Amount name="= Supplied" tenths={ledger.supplied}/>
    </dl>
  </div>
}

view Amount(name: Str, tenths: Int, ...div) {
  <div ...><dt>{name}</dt><dd>{words.tenths_as_meters(tenths)}</dd></div>
}

view BigButton() {
  live is_held = game.run.shift.is_held
  live is_idle = game.run.shift.is_over() or game.run.shift.is_on_last_roll()
  live label = match (game.phase, @is_held) {
    (:paused, true) => "Hold to carry on"
    (:paused, false) => "Press to carry on"
    _ if @is_idle => "Hands off"
    (_, true) => "Let go to join"
    (_, false) => "Hold to spin"
  }

  <button
    class="plain big-button"
    class.held={@is_held and game.is_running}
    class.idle={@is_idle}
    class.lit={@is_held and game.run.shift.is_safe_to_release()}
    autofocus
    on.keydown.enter={if not event.repeat { game.button_down(event.key) }}
  >
    {@label}
  </button>
}

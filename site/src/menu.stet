// What's shown between shifts.
import ./game
import ./records
import ./rules/edition { Edition }
import ./words

pub view Briefing(edition: Edition) {
  <section class="briefing">
    <h2>"Change the roll. Don't stop the press."</h2>
    <ol>
      <li><b>"Wait"</b> " as long as you dare. Paper left on the old roll is wasted."</li>
      <li>
        <b>"Hold"</b>
        " Space, or the picture, to spin up the fresh roll. The green flag marks where you'd join. Start before it turns red."
      </li>
      <li><b>"Let go"</b> " near 100%, while the pink patch is in the green arc."</li>
    </ol>
    <p><b>"{words.day(edition)}. "</b> {words.briefing(edition)}</p>
    <button class="primary" autofocus on.click={game.start(edition)}>"Start the press"</button>
  </section>
}

pub view Week(chosen: Edition) {
  <div class="week" role="group" aria-label="Editions">
    for edition in Edition.all {
      <button class="plain" aria-pressed={edition == chosen} on.click={game.show_menu(edition)}>
        <small>"{words.day(edition)} · {words.length(edition)}"</small>
        <strong>{edition.title}</strong>
        <Record edition={edition}/>
      </button>
    }
  </div>
}

view Record(edition: Edition) {
  stars = records.stars(edition)

  <span class="record">
    <span class="stars" role="img" aria-label="{stars} of 3 stars">{words.stars(stars)}</span>
    if records.best(edition) is some(copies) { <small>" best {copies}"</small> }
  </span>
}

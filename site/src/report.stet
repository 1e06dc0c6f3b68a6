// The front page that ends a shift.
import extra/data_table
import widgets/dialog
import ./desk { Account, Targets }
import ./game
import ./rules/edition { Edition }
import ./rules/ledger { Ledger }
import ./rules/shift { Shift }
import ./story { JoinRow }
import ./words

pub view Report(edition: Edition, shift: Shift) {
  <dialog.AlertDialog
    class="report light"
    aria-label="The shift's report"
    on.close={game.show_menu(edition)}
    // A key that's still held from the shift mustn't press a button here.
    on.keydown={if event.repeat and event.key is " " | "Enter" { event.prevent_default() }}
  >
    <p class="nameplate">{edition.title}</p>
    <h2>{story.headline(shift)}</h2>
    if shift.score() is some(score) {
      stars = edition.stars_for(score)
      <p class="rating">
        <span class="stars" role="img" aria-label="{stars} of 3 stars">{words.stars(stars)}</span>
        <Targets edition={edition}/>
        if game.best_before is some(best) {
          <b>{story.against_record(score, best)}</b>
        }
      </p>
    }
    <p class="lead">{story.lead(shift)}</p>
    <Account ledger={Ledger.of(shift.paper)}/>
    if shift.paper.current > 0 { <Joins rows={story.join_rows(shift)}/> }
    <Choices edition={edition} next={if shift.is_wrecked() { none } else { edition.next() }}/>
  </dialog.AlertDialog>
}

view Joins(rows: List<JoinRow>) {
  live columns = [
    data_table.column("number", "Join", sortable: false),
    data_table.column("speed", "Speed", sortable: false),
    data_table.column("pull", "Pull", sortable: false),
    data_table.column("stub", "Left", sortable: false),
    data_table.column("verdict", "Verdict", sortable: false),
  ]

  // However many joins there were, they're all on one page.
  live query = data_table.Query { page_size: rows.size }
  live table = data_table.table(rows, row => "{row.number}", @columns, @query)

  <data_table.Table table={@table} label="Joins" cards={false}/>
}

view Choices(edition: Edition, next: Edition?) {
  <footer>
    <button class="ghost" on.click={game.show_menu(edition)}>"All editions"</button>
    <button class.primary={next is none} autofocus={next is none} on.click={game.start(edition)}>
      "Run it again"
    </button>
    if next is some(following) {
      <button class="primary" autofocus on.click={game.show_menu(following)}>
        "On to {words.day(following)}"
      </button>
    }
  </footer>
}

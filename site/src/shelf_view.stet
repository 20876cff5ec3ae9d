// "Your reaches", as it's shown.
import fields
import extra/data_table { column }
import widgets/dialog
import ./charted { Charted }
import ./commentary { adults_and_cygnets, left_out }
import ./flip { Refusal, visit_flipped }
import ./play
import ./post
import ./question
import ./shelf { Listing, most_listed }
import ./shelf_state
import ./turns { in_turn }

// `id` is the plan's key, since names may repeat.
pub data Line { name: Text, birds: Text, mark: Int, best: Int?, id: Text }
pub Line is fields.Fields

fn line_for(listing: Listing) -> Line {
  broods = listing.reach.plan.broods
  Line {
    name: listing.reach.name,
    birds: adults_and_cygnets(broods.sum(it => it.adults.size), broods.sum(it => it.cygnets.size)),
    mark: listing.reach.mark(),
    best: listing.best,
    id: listing.reach.plan.key(),
  }
}

data Copied { name: Text, address: Text, is_on_clipboard: Bool }

// What came of the last press of Copy link or Flip.
type Report = copied(Copied) | refused(Refusal)

pub view ShelfView(on.close) {
  var report: Report? = none
  live columns = [
    column("name", "Name", sortable: false),
    column("birds", "Birds", sortable: false),
    column("mark", "Mark", sortable: false),
    column("best", "Best", sortable: false),
    data_table.actions_column("Actions", width: 330),
  ]
  live lines = shelf_state.shelf.listings.map(line_for)
  live table = data_table.table(@lines, line => line.id, @columns, query: data_table.Query {
    page_size: most_listed,
  })

  fn row(reach: Charted) {
    play.visit(:listed(reach))
    on.close()
  }

  action copy_link(reach: Charted) {
    restart if running

    address = post.link_to(reach)
    is_on_clipboard = await Clipboard.write(address)
    @report = :copied(Copied { name: reach.name, address, is_on_clipboard })
  }

  action flip(reach: Charted) {
    skip if running

    await in_turn(turn => @report = visit_flipped(turn, reach).map(it => Report.refused(it)))
    if @report is none { on.close() }
  }

  task forget_full_list {
    run while @report is some(:refused(:no_room)) and @lines.size < most_listed

    @report = none
  }

  <dialog.Dialog class="roster" aria-label="Your reaches" on.close={on.close()}>
    <header>
      <hgroup>
        <h2>"Your reaches"</h2>
        <p>"{@lines.size} of {most_listed}, newest first"</p>
      </hgroup>
      <button on.click={on.close()}>"Close"</button>
    </header>
    if shelf_state.is_damaged { <p class="alert warning">{left_out}</p> }
    if @lines.is_empty() {
      <p>"There are none yet. Chart a reach, or open a friend's link."</p>
    } else {
      <data_table.Table table={@table} label="Marks and bests">
        view cell(line, field) {
          if field != "actions" {
            <span class="field-{field}">
              if field == "best" and line.best is none {
                "none"
              } else {
                "{@table.cell_text(line, field)}"
              }
            </span>
          } else if shelf_state.shelf.reach_for(line.id) is some(reach) {
            <div class="row">
              <button aria-label="Row {line.name}" on.click={row(reach)}>"Row"</button>
              <button aria-label="Flip {line.name}" on.click={flip(reach)}>"Flip"</button>
              <button aria-label="Copy link to {line.name}" on.click={copy_link(reach)}>
                "Copy link"
              </button>
              <button
                aria-label="Remove {line.name}"
                on.click={question.ask_to_remove(event, reach)}
              >
                "Remove"
              </button>
            </div>
          }
        }
      </data_table.Table>
    }
    <div class="report" class.shown={@report is not none} role="status">
      if @report is some(report) { <Reported report={report}/> }
    </div>
  </dialog.Dialog>
}

view Reported(report: Report) {
  match report {
    :copied(copied) => <label>
      if copied.is_on_clipboard {
        "The link to {copied.name} is copied."
      } else {
        "This browser wouldn't copy the link to {copied.name}, so here it is."
      }
      <input readonly value={copied.address}/>
    </label>
    :refused(:no_room) => <p class="danger">
      "Your list is full at {most_listed} reaches. Remove one, and flip it again."
    </p>
    :refused(:no_finish(name)) => <p class="danger">
      "{name} can't be flipped. Upside down, a bird settles a tie another way, and the mark's route doesn't finish."
    </p>
  }
}

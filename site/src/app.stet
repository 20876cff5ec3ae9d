import icons { Icon }
import router
import widgets/dialog
import ./aiming
import ./board { Board }
import ./choices { Choices, TieOrder }
import ./controls { Controls }
import ./draft_state
import ./draft_view { Squares, Toolbox }
import ./heading { DraftHeading, Heading }
import ./helm { Helm }
import ./journey { Journey }
import ./keys
import ./ledger_state
import ./ledger_view { LedgerView }
import ./link
import ./logbook_state
import ./mooring
import ./play
import ./post
import ./question { Question }
import ./result { Result }
import ./rulebook { Rulebook }
import ./shelf_state
import ./shelf_view { ShelfView }
import ./tally { Tally }
import ./turns

// Whatever the player does, the ledger is only written for a finished attempt.
claim before ledger_state.enter(attempt) { attempt.scene.game.is_finished() }

// The twelve's ledger and logbook are never written for a reach of the player's own.
claim before ledger_state.enter(attempt) { attempt.venue is :thames(_) }
claim before logbook_state.keep_thames(attempt) { attempt.venue is :thames(_) }

claim never uses Storage.set except [
  ledger_state.enter,
  logbook_state.keep_thames,
  logbook_state.keep_listed,
  mooring.save,
  mooring.pin,
  draft_state.open,
  draft_state.close,
  draft_state.save,
  shelf_state.add,
  shelf_state.enter,
  shelf_state.remove,
  turns.in_turn,
]

// No reach is removed unless the player says yes.
claim before shelf_state.remove(_, _) { dialog.confirm returned true }

// Nor is a draft dropped, unless its trial has just been finished.
claim before draft_state.discard() { dialog.confirm returned true or shelf_state.enter called }

// Every question is asked in the way that ignores a double tap.
claim never uses dialog.confirm except [question.ask]

var shows_ledger = false
var shows_shelf = false
var shows_rules = false

// A link may be pasted into a tab that's already open, where a dialog would hide what it brings.
task follow_links {
  restart on router.fragment()

  if not router.fragment().starts_with(link.prefix) { return }
  (@shows_ledger, @shows_shelf, @shows_rules) = (false, false, false)
  post.open_link(router.fragment())
}

view Page() {
  // A device may have both a mouse and a touch screen, so this goes by the last press.
  var is_by_touch = false

  <main on.keydown={keys.press(event)} on.pointerdown={@is_by_touch = event.touch}>
    <header>
      <h1>"Counting the River Swans"</h1>
      <p>"Pen each family between boats and bank, and hold it for one stroke."</p>
      <button class="ghost" on.click={@shows_rules = true}>
        <Icon name={icons.life_buoy}/>"How to play"
      </button>
      <button class="ghost" on.click={@shows_ledger = true}>
        <Icon name={icons.book_open}/>"Ledger"
      </button>
      <button class="ghost" on.click={play.chart()}>
        <Icon name={icons.pencil_ruler}/>"Chart a reach"
      </button>
      <button class="ghost" on.click={@shows_shelf = true}>
        <Icon name={icons.map}/>"Your reaches"
      </button>
    </header>
    <Journey/>
    if draft_state.shown is some(draft) {
      <div class="heading"><DraftHeading/></div>
      <div class="table"><div class="stage"><Squares plan={draft.plan}/></div></div>
      <aside><Toolbox name={draft.name}/></aside>
    } else {
      <div class="heading"><Heading/></div>
      <div class="table">
        <Stage key={play.venue.key()}/>
        <Controls is_by_touch={@is_by_touch}/>
      </div>
      <aside><Tally/><TieOrder/><Choices/></aside>
    }
    if @shows_rules { <Rulebook on.close={@shows_rules = false}/> }
    if @shows_ledger { <LedgerView on.close={@shows_ledger = false}/> }
    if @shows_shelf { <ShelfView on.close={@shows_shelf = false}/> }
    <Question/>
  </main>
}

view Stage() {
  <div class="stage" tabindex="-1">
    <Board scene={play.scene} outcome={aiming.outcome} chosen_boat={aiming.chosen_boat}/>
    if play.verdict is some(verdict) {
      <Result
        verdict={verdict}
        on.read_ledger={@shows_ledger = true}
        on.read_shelf={@shows_shelf = true}
      />
    } else {
      <Helm/>
    }
  </div>
}

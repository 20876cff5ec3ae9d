import icons { Icon }
import ./board { Board }
import ./choices { Choices, TieOrder }
import ./controls { Controls }
import ./helm { Helm }
import ./book { Book }
import ./journey { Journey }
import ./keys
import ./play
import ./tally { Heading, Result, Tally }

var shows_ledger = false

view Page() {
  <main on.keydown={keys.press(event)}>
    <header>
      <h1>"Counting the River Swans"</h1>
      <button class="ghost" on.click={@shows_ledger = true}>
        <Icon name={icons.book_open}/>"Ledger"
      </button>
    </header>
    <Journey/>
    <div class="heading"><Heading/></div>
    <div class="table">
      <Stage key={play.reach_index}/>
      <Controls/>
    </div>
    <aside><Tally/><TieOrder/><Choices/></aside>
    if @shows_ledger { <Book on.close={@shows_ledger = false}/> }
  </main>
}

view Stage() {
  <div class="stage" tabindex="-1">
    <Board scene={play.scene} outcome={play.outcome} chosen_boat={play.chosen_boat}/>
    if play.game.is_finished() { <Result on.read_ledger={@shows_ledger = true}/> } else { <Helm/> }
  </div>
}

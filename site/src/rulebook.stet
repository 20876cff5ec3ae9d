// How to play.
import widgets/dialog
import widgets/shortcuts
import ./charted { longest_route }
import ./draft { longest_name }
import ./keys
import ./pens { largest_pen }
import ./plan { most_adults, most_boats, most_cygnets }
import ./reactions { alarm_range }
import ./shelf { most_listed }

pub view Rulebook(on.close) {
  <dialog.Dialog class="rulebook" aria-label="How to play" on.close={on.close()}>
    <header>
      <h2>"How to count a swan"</h2>
      <button on.click={on.close()}>"Close"</button>
    </header>
    <p class="story">
      "Every July, the Swan Marker's crews row up the Thames to count the year's cygnets. Count every family on each reach, in as few strokes as you can. Par is the fewest possible."
    </p>
    <div class="pages">
      <section><Strokes/></section>
      <section><Pens/><Keys/></section>
      <section><Charting/></section>
      <section><Marks/></section>
    </div>
  </dialog.Dialog>
}

view Strokes() {
  <h3>"A stroke"</h3>
  <p>
    "Row either end of a boat into a free square beside it, and the other end follows. Or hold water, and keep every boat still. Either costs one stroke."
  </p>
  <p>
    "With a finger, tap an arrow or Hold water once to look ahead, which is free, and again to take the stroke."
  </p>
  <h3>"Then the birds move"</h3>
  <ol>
    <li>
      <b>"Adults flee. "</b>
      "Each one within {alarm_range} steps of the boat that moved glides up to 2 steps, to the square that's farthest from the nearest boat."
    </li>
    <li>
      <b>"Cygnets follow. "</b>
      "Each one that isn't beside a parent swims up to 2 steps, as near to one as it can get."
    </li>
    <li>
      <b>"The rest drift "</b>
      "one square along the ripples, if there's room. They try by tag, and one that's blocked tries again after the others. Pale water is still."
    </li>
  </ol>
  <p>
    "No step is diagonal. Distances are counted straight over birds, boats and bank, but a bird only swims through free water. Birds choose in the order of their tags, and settle ties by the numbered diagram."
  </p>
}

view Pens() {
  <h3>"The count"</h3>
  <p>
    "A pen is up to {largest_pen} squares of water, shut in by boats and bank. The floats at the ends of a reach aren't a wall. Get a whole family into one pen, and keep it shut in for one more stroke. Counted birds stay, and get in the way."
  </p>
}

view Keys() {
  <h3>"Keys"</h3>
  <shortcuts.Sheet class="keys" commands={keys.commands}/>
  <p>
    "Press an arrow again to aim the boat's other end, and Enter to row. Tab to Hold water to see the drift first."
  </p>
}

view Charting() {
  <h3>"Charting a reach"</h3>
  <p>
    "Chart a reach opens your draft, or starts one from the reach you're on. Pick a tool, and click or tap a square. There's room for {most_boats} boats and 3 families, each of {most_adults} adults and {most_cygnets} cygnets, all afloat and on squares of their own. Undo takes back an edit. The draft is kept until you list or discard it, and Discard asks first."
  </p>
  <p>
    "By the keys, Tab to a tool and press Enter. The arrows then move over the river, Enter uses the tool, and Z undoes."
  </p>
  <p>
    "Try it needs a name of up to {longest_name} characters, a boat, a bird, a parent for every cygnet, and no family already in a pen. Finish the trial within {longest_route} strokes, without hints, and the draft moves to Your reaches, which holds {most_listed}."
  </p>
}

view Marks() {
  <h3>"Marks and links"</h3>
  <p>
    "Each of your reaches has a mark: the shortest finish seen so far, whether you rowed it or a link brought it. Hints follow the mark's route, and you may be able to beat it."
  </p>
  <p>
    "Copy link gives you an address to send to a friend. It carries the name, the river and the mark's route, but not your best. Opening one lists its reach. One that you already have keeps its name, and takes the lower mark. Remove forgets a reach, with your best and your attempt there."
  </p>
  <p>
    "Flip lists a reach upside down, with its mark and without a trial. Ties still go clockwise, so the birds may choose differently. If the mark's route then finishes sooner, the flip has that lower mark, and if it doesn't finish, the reach can't be flipped."
  </p>
}

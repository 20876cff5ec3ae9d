// The ledger, as it's shown.
import fields
import extra/data_table { column }
import widgets/dialog
import ./commentary { against_par, left_out }
import ./ledger { Ledger }
import ./ledger_state
import ./pieces { Adult }
import ./reaches { Reach, reaches }

pub data Line { reach: Text, adults: Int, cygnets: Int, strokes: Int?, par: Int, result: Text }
pub Line is fields.Fields

fn line_for(reach: Reach, ledger: Ledger) -> Line {
  strokes = ledger.strokes_at(reach.name).map(best => Int(best))
  Line {
    reach: reach.name,
    adults: reach.adults(),
    cygnets: reach.cygnets(),
    strokes,
    par: reach.par(),
    result: strokes.map(best => against_par(best, reach.par())) else "not counted",
  }
}

pub view LedgerView(on.close) {
  live columns = [
    column("reach", "Reach", sortable: false),
    column("adults", "Adults", sortable: false),
    column("cygnets", "Cygnets", sortable: false),
    column("strokes", "Strokes", sortable: false),
    column("par", "Par", sortable: false),
    column("result", "Result", sortable: false),
  ]
  live lines = reaches.map(reach => line_for(reach, ledger_state.ledger))
  live table = data_table.table(@lines, line => line.reach, @columns)
  live totals = ledger_state.ledger.totals()

  <dialog.Dialog class="book" aria-label="The ledger" on.close={on.close()}>
    <header>
      if ledger_state.ledger.is_complete() {
        <svg class="seal" viewBox="-62 -68 124 124" role="img" aria-label="The Swan Marker's seal">
          <Adult/>
        </svg>
      }
      <hgroup>
        <h2>
          if ledger_state.ledger.is_complete() { "The final ledger" } else { "The ledger so far" }
        </h2>
        <p>"{@totals.reaches} of {reaches.size} reaches counted"</p>
      </hgroup>
      <button on.click={on.close()}>"Close"</button>
    </header>
    <p class="total">{@totals.verdict()}</p>
    if ledger_state.is_damaged {
      <p class="alert warning">{left_out}</p>
    }
    <data_table.Table table={@table} label="Strokes against par" cards={false}>
      view cell(line, field) {
        <span
          class.waiting={line.strokes is none}
          class.at-par={field == "result" and line.strokes == line.par}
        >
          {@table.cell_text(line, field)}
        </span>
      }
    </data_table.Table>
  </dialog.Dialog>
}

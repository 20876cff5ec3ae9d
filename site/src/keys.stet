// The keyboard.
import widgets/shortcuts { Command }
import ./aiming
import ./chart { Direction }
import ./draft_state
import ./game { Stroke }
import ./play
import ./rowing

pub type Order = choose(Int) | steer(Direction) | hold | take_back | restart | hint

pub live commands: List<Command<Order>> = [
  Command { id: :choose(0), label: "Pick boat 1", keys: "1" },
  Command { id: :choose(1), label: "Pick boat 2", keys: "2" },
  Command { id: :choose(2), label: "Pick boat 3", keys: "3" },
  Command { id: :steer(:left), label: "Aim left", keys: "left" },
  Command { id: :steer(:right), label: "Aim right", keys: "right" },
  Command { id: :steer(:up), label: "Aim up", keys: "up" },
  Command { id: :steer(:down), label: "Aim down", keys: "down" },
  Command { id: :hold, label: "Hold water", keys: "w" },
  Command { id: :take_back, label: "Undo", keys: "z" },
  Command { id: :restart, label: "Restart", keys: "r" },
  Command { id: :hint, label: "Hint", keys: "h" },
]

type ChartingOrder = move(Direction) | take_back

const charting_commands: List<Command<ChartingOrder>> = [
  Command { id: :move(:left), label: "Go left", keys: "left" },
  Command { id: :move(:right), label: "Go right", keys: "right" },
  Command { id: :move(:up), label: "Go up", keys: "up" },
  Command { id: :move(:down), label: "Go down", keys: "down" },
  Command { id: :take_back, label: "Undo", keys: "z" },
]

var listener = shortcuts.Listener()

pub fn press(event: KeyEvent) {
  if draft_state.shown is none { press_to_row(event) } else { press_to_chart(event) }
}

fn press_to_chart(event: KeyEvent) {
  order = @listener.press(event, charting_commands) else return
  match order {
    :move(direction) => draft_state.move_cursor(direction)
    :take_back => draft_state.take_back()
  }
}

fn press_to_row(event: KeyEvent) {
  order = @listener.press(event, @commands) else return
  match order {
    :choose(boat) => aiming.choose_boat(boat)
    :steer(direction) => steer(direction)
    :hold => if not event.repeat { rowing.take_stroke(:hold) }
    :take_back => play.take_back()
    :restart => play.restart()
    :hint => aiming.ask_for_hint()
  }
}

// For Enter or Space on a stroke's button. The forecast wins, in case the pointer has moved it.
pub fn confirm(event: KeyEvent, stroke: Stroke) {
  if not event.repeat { rowing.take_stroke(aiming.aim else stroke) }
}

// Either end of a boat can turn sideways, so a second press aims the other end.
fn steer(direction: Direction) {
  index = aiming.chosen_boat
  boat = play.game.river.boats[index]
  squares = [direction.from(boat.bow), direction.from(boat.stern)]
  open = squares.filter(to => play.can_take(:row(index, to)))
  to = open.min_by(square => aiming.aim == :row(index, square)) else return
  aiming.focus_on(:row(index, to))
}

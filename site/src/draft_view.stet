// The draft, and the tools for charting it.
import icons { Icon }
import ./board { DraftBoard }
import ./chart { all_squares }
import ./draft_state
import ./notice
import ./plan { Plan, Surface, Tool }
import ./play
import ./question
import ./river { Family }
import ./square { Square }

// A button lies over each square of the picture, and Tab stops at just one of them.
pub view Squares(plan: Plan) {
  live occupants = occupants_of(plan)

  <DraftBoard plan={plan}/>
  <div class="squares over-river" role="group" aria-label="Squares">
    for i, square in all_squares key i {
      surface = plan.surfaces[i].title
      <button
        class="plain"
        id={draft_state.button_id(square)}
        tabindex={if square == draft_state.cursor { 0 } else { -1 }}
        aria-label={square.name()}
        aria-description={@occupants.get(square).map(it => "{surface}, {it}") else "{surface}"}
        on.click={draft_state.use_tool(square)}
      ></button>
    }
  </div>
}

fn occupants_of(plan: Plan) -> Map<Square, Text> {
  var found = Map.of(plan.birds(), ((bird, place)) => (place, bird.title()))
  for i, berth in plan.boats {
    for end in [berth.boat().stern, berth.boat().bow] { found[end] = "Boat {i + 1}" }
  }

  found
}

pub view Toolbox(name: Str) {
  <div class="toolbox outlined-buttons">
    <div class="tools" role="group" aria-label="Tools">
      for surface in Surface.all {
        <ToolButton tool={:paint(surface)} label={surface.title} class="surface-{surface.name}"/>
      }
      <ToolButton tool={:boat(false)} label="Boat across" class="timber"/>
      <ToolButton tool={:boat(true)} label="Boat upright" class="timber"/>
      for family in Family.all {
        <ToolButton
          tool={:adult(family)}
          label="{family.title} adult"
          class="family-{family.name}"
        />
        <ToolButton
          tool={:cygnet(family)}
          label="{family.title} cygnet"
          class="family-{family.name}"
        />
      }
      <ToolButton tool={:remove} label="Remove"/>
    </div>
    <p role="status">
      if notice.words.is_empty() {
        <span class="muted">{advice(draft_state.tool)}</span>
      } else {
        <span class="danger">{notice.words}</span>
      }
    </p>
    <input
      aria-label="Name"
      placeholder="Name this reach"
      value={name}
      on.input={draft_state.rename(value)}
    />
    <div class="row">
      <button class="primary" on.click={play.try_draft()}><Icon name={icons.play}/>"Try it"</button>
      <button disabled={not draft_state.can_undo} on.click={draft_state.take_back()}>
        <Icon name={icons.undo_2}/>"Undo"
      </button>
      <button on.click={question.ask_to_discard(event)}>
        <Icon name={icons.trash_2}/>"Discard"
      </button>
    </div>
  </div>
}

view ToolButton(tool: Tool, label: Str, ...button) {
  <button aria-pressed={draft_state.tool == tool} on.click={draft_state.pick(tool)} ...>
    {label}
  </button>
}

table advice(tool: Tool) -> Str {
  :paint(_)    => "Pick a tool, and press a square to change it."
  :boat(false) => "Press the square for the boat's left end."
  :boat(true)  => "Press the square for the boat's upper end."
  :remove      => "Press a boat or a bird to remove it."
  else         => "Press a square to put the bird there."
}

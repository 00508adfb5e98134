// The controls that change the pie, for both screens. Each is locked whenever the kitchen would
// take no change, so build any new one from these.
import icons { Icon }
import ./kitchen

live is_locked = not kitchen.takes_changes

pub view Button(is_possible: Bool = true, children: view(), ...button) {
  <button disabled={@is_locked or not is_possible} ...>children()</button>
}

pub view UndoAndRedo() {
  <Button
    class="icon"
    aria-label="Undo"
    data-tip="Undo"
    is_possible={kitchen.can_undo}
    on.click={kitchen.perform(:undo)}
  >
    <Icon name={icons.undo_2}/>
  </Button>
  <Button
    class="icon"
    aria-label="Redo"
    data-tip="Redo"
    is_possible={kitchen.can_redo}
    on.click={kitchen.perform(:redo)}
  >
    <Icon name={icons.redo_2}/>
  </Button>
}

// The figure follows the thumb, but the pie is only changed once that's let go.
pub view Slider(label: Str, unit: Str, least: Int, most: Int, current: Int, on.pick: Int) {
  var shown = current

  // This also puts the thumb back if its change was refused.
  task follow_the_pie {
    run while not kitchen.is_weaving
    restart on current

    @shown = current
  }

  <label class="setting">
    <span>{label}</span>
    <output aria-hidden="true">"{@shown} {unit}"</output>
    <input
      type="range"
      aria-label={label}
      aria-valuetext="{@shown} {unit}"
      min={least}
      max={most}
      disabled={@is_locked}
      value={edit @shown}
      on.change={on.pick(@shown)}
    />
  </label>
}

// SVG has no buttons of its own.
pub view Target(children: view(), on.choose, ...g) {
  <g
    role="button"
    tabindex="0"
    aria-disabled={@is_locked}
    on.click={on.choose()}
    on.keydown.enter={on.choose()}
    on.keydown.space.prevent={on.choose()}
    ...
  >
    children()
  </g>
}

// A drawing that a stroke can begin on.
pub view Pad(children: view(), on.press: PointerEvent, ...svg) {
  <svg on.pointerdown={if not @is_locked { on.press(event) }} ...>
    children()
  </svg>
}

// This goes round whatever is pressed on the pie itself. That's drawn afresh as the lock comes or
// goes, which abandons a press that began on the pie from before a link.
pub view OnThePie(children: view()) { <Afresh key={@is_locked}>children()</Afresh> }

view Afresh(children: view()) { children() }

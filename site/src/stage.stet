// The table that the pie sits on.
import icons { Icon }
import ./dish
import ./kitchen
import ./oven
import ./pastry { Pastry }
import ./tools

pub view Stage() {
  <div class="stage" class.in-oven={oven.is_baking}>
    <div class="board">
      <dish.Filling/>
      if oven.is_baking { <dish.Bubbles/> }
      <Pastry pie={kitchen.pie} doneness={oven.doneness}/>
      <oven.Steam/>
      <tools.Overlay/>
    </div>
    <div class="history">
      <button
        class="icon"
        aria-label="Undo"
        data-tip="Undo"
        disabled={not kitchen.can_undo}
        on.click={kitchen.perform(:undo)}
      >
        <Icon name={icons.undo_2}/>
      </button>
      <button
        class="icon"
        aria-label="Redo"
        data-tip="Redo"
        disabled={not kitchen.can_redo}
        on.click={kitchen.perform(:redo)}
      >
        <Icon name={icons.redo_2}/>
      </button>
    </div>
    <oven.Timer/>
    if kitchen.is_weaving { <p class="busy" role="status">"Weaving…"</p> }
  </div>
}

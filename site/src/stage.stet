// The table that the pie sits on.
import ./controls { OnThePie, UndoAndRedo }
import ./dish
import ./kitchen
import ./oven
import ./pastry { Pastry }
import ./pie { Pie }
import ./tools

pub view Stage() {
  <div class="stage" class.in-oven={oven.is_baking}>
    <div class="board" class.unfinished={kitchen.finished_pie is none}>
      <dish.Filling/>
      if oven.is_baking { <dish.Bubbles/> }
      <Pastry pie={kitchen.pie} doneness={oven.doneness}/>
      <oven.Steam/>
      if not kitchen.turned_over.is_empty() {
        <TurnedOver pie={kitchen.pie} crossings={kitchen.turned_over}/>
      }
      <OnThePie><tools.Overlay/></OnThePie>
    </div>
    <div class="history"><UndoAndRedo/></div>
    <oven.Timer/>
    if kitchen.is_opening_link {
      <p class="busy at-once" role="status">"A link is opening. Weaving…"</p>
    } else if kitchen.is_weaving {
      <p class="busy" role="status">"Weaving…"</p>
    }
  </div>
}

view TurnedOver(pie: Pie, crossings: List<Size>) {
  <svg
    class="turned-over"
    viewBox={dish.view_box}
    role="img"
    aria-label="Turned over: {crossings.map(i => "crossing {i + 1}").join(", ")}"
  >
    for i in crossings {
      at = pie.crossings()[i].at
      <circle class="halo" cx={at.x} cy={at.y} r={0.7 * pie.width + 16.0}/>
      <circle class="ring" cx={at.x} cy={at.y} r={0.7 * pie.width + 16.0}/>
    }
  </svg>
}

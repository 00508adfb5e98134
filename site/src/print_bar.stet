// The controls at the top of the Templates screen.
import icons { Icon }
import ./controls { Slider, UndoAndRedo }
import ./design { PieceCm, least_piece_cm, most_piece_cm }
import ./kitchen
import ./pie { strip_name }

// `strip_count` is none while the pie is being woven, and `only` is none for all the strips.
pub view PrintBar(strip_count: Int?, only: Size?, edit is_plan_alone: Bool, on.choose: Size?) {
  <div class="print-bar">
    <div class="group"><LongestPiece/><UndoAndRedo/></div>
    if strip_count != 0 {
      <div class="group">
        <label class="choice">
          <input type="checkbox" checked={edit @is_plan_alone}/>"Plan alone, at true size"
        </label>
        <select
          aria-label="Strips to print"
          disabled={@is_plan_alone or strip_count is none}
          value={only}
          on.change={on.choose(value)}
        >
          <option value="">"All the strips"</option>
          for strip in 0..(strip_count else 0) {
            <option value={strip}>"Only strip {strip_name(strip)}"</option>
          }
        </select>
        <button class="primary" disabled={strip_count is none} on.click={Window.print()}>
          <Icon name={icons.printer}/>"Print"
        </button>
      </div>
    }
  </div>
}

view LongestPiece() {
  <div class="longest">
    <Slider
      label="Longest piece"
      unit="cm"
      least={least_piece_cm}
      most={most_piece_cm}
      current={kitchen.pie.design.longest_piece_cm}
      on.pick={if PieceCm.of(value) is some(cm) { kitchen.perform(:set_longest_piece(cm)) }}
    />
  </div>
}

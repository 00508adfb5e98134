// Drawing on the pie. While the pointer is down, this shows what the line is going to become.
import widgets/toasts
import ./controls { Pad }
import ./curve { Curve }
import ./design { Copies, Line, most_copies }
import ./drawing
import ./kitchen
import ./dish { board_reach, view_box }
import ./shaping
import ./vector { Vector }

var copies: Copies = 4

// Only the pointer that began a stroke can go on with it, so a resting palm does no harm.
data Stroke { pointer: Int, path: List<Vector> }

pub view Pen() {
  var stroke: Stroke? = none
  var hover: Vector? = none

  fn begin(event: PointerEvent) {
    if event.button != 0 or (@stroke is some(held) and held.pointer != event.id) { return }
    @stroke = Stroke { pointer: event.id, path: [position_of(event)] }
    @hover = none
  }

  fn follow(event: PointerEvent) {
    if edit @stroke is some(held) {
      if held.pointer == event.id { held.path.push(position_of(event)) }
    } else if not event.touch {
      @hover = position_of(event)
    }
  }

  fn finish(event: PointerEvent) {
    if @stroke?.pointer != event.id { return }
    follow(event)
    finished = @stroke.take() else return
    line = Line.traced(finished.path, @copies) else {
      toasts.show("Hold and drag to draw a line.")
      return
    }

    if shaping.shapes_of(line).is_empty() {
      toasts.show("That line missed the cherries. Draw over the filling.")
      return
    }

    kitchen.change(:add(line))
  }

  task cancel_at_escape {
    run while @stroke is not none

    await Window.wait_for_key("Escape")
    @stroke = none
  }

  <Pad
    class="pen"
    viewBox={view_box}
    role="img"
    aria-label="The pie, to draw on"
    on.press={begin(value)}
    on.pointermove={follow(event)}
    on.pointerup={finish(event)}
    on.pointercancel={if @stroke?.pointer == event.id { @stroke = none }}
    on.pointerleave={@hover = none}
  >
    // Finished lines stay on show until they've been woven in, or undone.
    for i, line in kitchen.waiting_lines key i { <Preview line={line}/> }
    if @stroke is some(held) {
      if Line.traced(held.path, @copies) is some(line) { <Preview line={line}/> }
      for i in 0..@copies {
        <Dot class="start" at={shaping.turned(held.path[0], i, @copies)} r={shaping.ring_radius}/>
      }
    } else if @hover is some(at) and at.length() < design.rim {
      for i in 0..@copies {
        <Dot class="nib" at={shaping.turned(at, i, @copies)} r={15}/>
      }
    }
  </Pad>
}

// The event gives pixels on the screen, and the board may be drawn at any size.
fn position_of(event: PointerEvent) -> Vector {
  share = Vector { x: event.x / event.width, y: event.y / event.height }
  ((share - 0.5) * (2.0 * board_reach)).limited_to(board_reach)
}

// The line and its copies are solid, and what will be added to them is dotted.
view Preview(line: Line) {
  live drawn = drawing.path_of(
    List.filled_by(
      line.copies,
      i => Curve(line.curve().points.map(point => shaping.turned(point, i, line.copies))),
    )
  )
  live strips = drawing.path_of(shaping.shapes_of(line).map(shape => shape.curve))

  <path class="planned edge" d={@strips}/>
  <path class="planned" d={@strips}/>
  <path class="drawn edge" d={@drawn}/>
  <path class="drawn" d={@drawn}/>
}

view Dot(at: Vector, ...circle) {<circle cx={at.x} cy={at.y} .../>}

pub view CopiesField() {
  <label class="setting">
    <span>"Copies of the next line"</span>
    <output aria-hidden="true">
      if @copies == 1 { "just one" } else { "{@copies} round the pie" }
    </output>
    <input
      type="range"
      aria-label="Copies of the next line"
      min="1"
      max={most_copies}
      value={edit @copies}
    />
  </label>
}

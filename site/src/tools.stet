// The three things that a pointer can do on the pie: draw a line, flip a crossing or erase a line.
import icons { Icon }
import ./controls { Button, Target }
import ./drawing
import ./kitchen
import ./pen
import ./dish { view_box }
import ./pie { Pie, strip_name }

pub table Tool | label: Str | key: Str {
  draw         | "Draw"     | "d"
  flip         | "Flip"     | "f"
  erase        | "Erase"    | "e"
}

table hint(chosen: Tool) -> Str {
  :draw  => "Drag across the cherries. Loose ends run out to the crust. End on a white ring to make a loop."
  :flip  => "Click a crossing to swap which strip is on top. Click it again to swap it back."
  :erase => "Click a strip to lift it off, along with the others that were drawn with it."
}

var tool = Tool.draw

pub fn pick(chosen: Tool) { @tool = chosen }

pub view Chooser() {
  <div class="segmented" role="group" aria-label="Tool">
    for each_tool in Tool.all {
      <button
        aria-pressed={@tool == each_tool}
        data-tip={each_tool.label}
        data-tip-keys={each_tool.key.upper_ascii()}
        on.click={pick(each_tool)}
      >
        match each_tool {
          :draw => <Icon name={icons.pen_line}/>
          :flip => <Icon name={icons.arrow_up_down}/>
          :erase => <Icon name={icons.eraser}/>
        }
        {each_tool.label}
      </button>
    }
  </div>
  <p class="hint">{hint(@tool)}</p>
  <div class="options">
    if @tool == :draw { <pen.CopiesField/> }
    if @tool == :flip {
      <p class="flip-count">"{kitchen.pie.flip_count()} flipped by hand"</p>
      <Button
        class="small"
        is_possible={kitchen.pie.flip_count() > 0}
        on.click={kitchen.perform(:unflip_all)}
      >
        "Unflip all"
      </Button>
    }
  </div>
}

pub view Overlay() {
  match @tool {
    :draw => <pen.Pen/>
    :flip => <Flipper pie={kitchen.pie}/>
    :erase => <Eraser pie={kitchen.pie}/>
  }
}

view Flipper(pie: Pie) {
  <svg viewBox={view_box} role="group" aria-label="Crossings" font-size={0.42 * pie.width}>
    for i, crossing in pie.crossings() key i {
      <Target
        class="crossing"
        class.flipped={pie.weave.flipped[i]}
        aria-label={described(pie, i)}
        transform="translate({crossing.at.x} {crossing.at.y})"
        on.choose={kitchen.flip(i)}
      >
        <circle class="reach" r={reach(pie, i)}/>
        <circle class="button-face" r={0.37 * pie.width}/>
        <text>{i + 1}</text>
      </Target>
    }
  </svg>
}

// A crossing's target stops half way to its nearest neighbor, so that neither covers the other.
fn reach(pie: Pie, crossing: Size) -> F64 {
  var radius = 0.75 * pie.width
  for i, other in pie.crossings() {
    if i != crossing {
      radius = min(radius, other.at.distance(pie.crossings()[crossing].at) / 2.0)
    }
  }

  radius
}

fn described(pie: Pie, crossing: Size) -> Text {
  top = pie.weave.top(crossing)
  over = strip_name(pie.weave.tangle.place(top).strip)
  under = strip_name(pie.weave.tangle.place(top.other()).strip)
  note = if pie.weave.flipped[crossing] { ", flipped" } else { "" }
  "Crossing {crossing + 1}: {over} over {under}{note}"
}

view Eraser(pie: Pie) {
  <svg viewBox={view_box} role="group" aria-label="Lines" tabindex="-1">
    for i, line in pie.design.lines key i {
      strips = pie.strips_of_line(i)
      <Target
        class="line"
        aria-label="Erase {strips.map(strip => strip_name(strip)).join(", ")}"
        on.choose={kitchen.change(:erase(line))}
      >
        <path d={path_of_line(pie, i)} stroke-width={pie.width}/>
      </Target>
    }

    // As in the pastry, the top strand of each crossing goes over all the whole strips.
    for i, line in pie.design.lines key i {
      <g class="line" role="presentation" on.click={kitchen.change(:erase(line))}>
        <path class="whole" d={path_of_line(pie, i)} stroke-width={pie.width}/>
        <path
          class="tops"
          d={drawing.bridges_of(pie, pie.strips_of_line(i))}
          stroke-width={pie.width}
        />
      </g>
    }
  </svg>
}

fn path_of_line(pie: Pie, line: Size) -> Text {
  drawing.path_of(pie.strips_of_line(line).map(strip => pie.weave.tangle.strips[strip]))
}

// The cutting templates, which print at their true size. Their drawings are in millimeters.
import icons { Icon }
import extra/zoomable { Zoomable }
import ./design { PieceCm, least_piece_cm, most_piece_cm }
import ./kitchen
import ./panel { Slider }
import ./pie { Pie, strip_name }
import ./plan { Plan }
import ./stage { UndoAndRedo }
import ./templates { Mark, Row, Template, longest_row, templates_of }

// A row has its name in a margin on its left, and the words "over" and "under" above and below it.
const name_margin = 9.0
const word_margin = 4.0

pub view Sheet(pie: Pie) {
  var chosen: Size? = none
  live all = templates_of(pie)

  // The chosen strip may have gone, as after an undo.
  live only: Size? = if @chosen is some(strip) and strip < @all.size { strip } else { none }

  <div class="desk">
    <div class="print-bar">
      <div class="group"><LongestPiece current={pie.design.longest_piece_cm}/><UndoAndRedo/></div>
      if not @all.is_empty() {
        <div class="group">
          <select aria-label="Strips to print" value={@only} on.change={@chosen = value}>
            <option value="">"All the strips"</option>
            for strip in 0..@all.size {
              <option value={strip}>"Only strip {strip_name(strip)}"</option>
            }
          </select>
          <button class="primary" on.click={Window.print()}>
            <Icon name={icons.printer}/>"Print"
          </button>
        </div>
      }
    </div>
    if @all.is_empty() {
      <p class="paper empty">
        "There's nothing to cut yet. Draw a line on the pie, and its template will be here."
      </p>
    } else {
      <section class="paper">
        <h2>"Cutting templates"</h2>
        <Instructions pie={pie}/>
        for template in @all key template.strip {
          if @only is none or @only == template.strip {
            <Strip template={template} width={F64(pie.width_mm)}/>
          }
        }
      </section>
      <section class="paper laying">
        <h2>"Laying plan"</h2>
        <p>"Each strip starts at its lettered arrow. This drawing isn't to scale."</p>
        <div class="on-screen">
          <Zoomable label="Laying plan"><Plan pie={pie} only={@only}/></Zoomable>
        </div>
        <div class="on-paper"><Plan pie={pie} only={@only}/></div>
      </section>
    }
  </div>
}

view LongestPiece(current: PieceCm) {
  <div class="longest">
    <Slider
      label="Longest piece"
      unit="cm"
      least={least_piece_cm}
      most={most_piece_cm}
      current={current}
      on.pick={if PieceCm.of(value) is some(cm) { kitchen.perform(:set_longest_piece(cm)) }}
    />
  </div>
}

view Instructions(pie: Pie) {
  <p class="summary">"Strips {pie.width_mm} mm wide, for a {pie.design.dish_cm} cm dish."</p>
  <p>
    "Print at actual size, and tape each strip's rows together at the dashed ends. "
    "Every number is on the templates twice: lay its "
    <b>"over"</b>
    " on top of its shaded "
    <b>"under"</b> "."
  </p>
  <svg
    class="row"
    viewBox="0 0 180 6"
    width="180mm"
    role="img"
    aria-label="A ruler that should measure 5 cm"
  >
    <path class="cut" d="M{name_margin} 1v4h50v-4m-10 2v2m-10 -2v2m-10 -2v2m-10 -2v2"/>
    <text class="aside" x={name_margin + 53.0} y="4">
      "On paper, this ruler should measure 5 cm."
    </text>
  </svg>
}

view Strip(template: Template, width: F64) {
  live name = strip_name(template.strip)
  live kind = if template.is_loop { "a loop, so pinch its ends together" } else { "crust to crust" }

  <article class="template" aria-label="Strip {@name}">
    <h3>"Strip {@name} " <small>"{(template.length / 10.0).to_fixed(1)} cm, {@kind}"</small></h3>
    for i, row in template.rows key i {
      <svg
        class="row"
        viewBox="{-name_margin} {-word_margin} {name_margin + longest_row + 1.0} {width + 2.0 * word_margin}"
        width="180mm"
      >
        <text class="aside" x={-name_margin} y={width / 2.0}>"{i + 1}/{template.rows.size}"</text>
        <Outline row={row} width={width} is_first={i == 0} is_last={i + 1 == template.rows.size}/>
      </svg>
    }
  </article>
}

view Outline(row: Row, width: F64, is_first: Bool, is_last: Bool) {
  live length = row.to - row.from

  <rect class="pastry" width={@length} height={width}/>
  for i, mark in row.marks key i {
    <Band mark={mark} from={mark.from - row.from} width={width}/>
  }
  <path class="cut" d="M0 0h{@length}M0 {width}h{@length}"/>
  <path class="cut" class.join={not is_first} d="M0 0v{width}"/>
  <path class="cut" class.join={not is_last} d="M{@length} 0v{width}"/>
}

view Band(mark: Mark, from: F64, width: F64) {
  live length = mark.to - mark.from

  <g class="mark" class.under={not mark.is_over}>
    <rect x={from} width={@length} height={width}/>
    <text
      class="crossing-number"
      x={from + @length / 2.0}
      y={width / 2.0}
      font-size={min(0.55 * width, 4.5)}
    >
      {mark.number}
    </text>
    <text
      class="level"
      x={from + @length / 2.0}
      y={if mark.is_over { -1.8 } else { width + 1.8 }}
      font-size={min(0.45 * width, 2.8)}
    >
      if mark.is_over { "over" } else { "under" }
    </text>
  </g>
}

// The cutting templates, which print at their true size. Their drawings are in millimeters.
import icons { Icon }
import extra/zoomable { Zoomable }
import ./controls { Slider, UndoAndRedo }
import ./marks { Mark, widest_gap_mm }
import ./rows { Row, longest_row_mm }
import ./summary { Summary }
import ./templates { Template, templates_of }
import ./design { PieceCm, least_piece_cm, most_piece_cm }
import ./flat { End, in_mm }
import ./kitchen
import ./pie { Pie, strip_name }
import ./plan { Plan }
import ./poster { Poster }
import ./pieces { CutStrip, cut_strips_of }

// A row has its place in a margin on its left, and the words "over" and "under" above and below it.
// Beyond those, a piece's first and last rows say what its ends meet.
const name_margin = 9.0
const word_margin = 4.0
const end_margin = 3.5

pub view Sheet(finished: Frozen<Pie>?) {
  var chosen: Size? = none
  var is_plan_alone = false
  live cut_strips: List<CutStrip> = if finished is some(pie) { cut_strips_of(pie) } else { [] }

  // The chosen strip may have gone, as after an undo.
  live only: Size? = if @chosen is some(strip) and strip < @cut_strips.size { strip } else { none }

  <div class="desk">
    <div class="print-bar">
      <div class="group">
        <LongestPiece current={kitchen.pie.design.longest_piece_cm}/><UndoAndRedo/>
      </div>
      if finished is none or not @cut_strips.is_empty() {
        <div class="group">
          <label class="choice">
            <input type="checkbox" checked={edit @is_plan_alone}/>"Plan alone, at true size"
          </label>
          <select
            aria-label="Strips to print"
            disabled={@is_plan_alone or finished is none}
            value={@only}
            on.change={@chosen = value}
          >
            <option value="">"All the strips"</option>
            for strip in 0..@cut_strips.size {
              <option value={strip}>"Only strip {strip_name(strip)}"</option>
            }
          </select>
          <button class="primary" disabled={finished is none} on.click={Window.print()}>
            <Icon name={icons.printer}/>"Print"
          </button>
        </div>
      }
    </div>
    match finished {
      none => <p class="paper empty" role="status">
        if kitchen.is_opening_link {
          "A link is opening, and its pie is being woven. "
        } else {
          "The pie is being woven. "
        }
        "The templates will be here when it's done."
      </p>
      some(_) if @cut_strips.is_empty() => <p class="paper empty">
        "There's nothing to cut yet. Draw a line on the pie, and its template will be here."
      </p>
      some(pie) if @is_plan_alone => <Poster pie={pie} cut_strips={@cut_strips}/>
      some(pie) => <Papers pie={pie} cut_strips={@cut_strips} only={@only}/>
    }
  </div>
}

view Papers(pie: Pie, cut_strips: List<CutStrip>, only: Size?) {
  live chosen_strips = cut_strips.filter(cut_strip => only is none or only == cut_strip.strip)

  <section class="paper">
    <h2>"Cutting templates"</h2>
    <Instructions
      pie={pie}
      summary={Summary.of(@chosen_strips.flat_map(cut_strip => cut_strip.pieces), pie.width_mm)}
    />
    for template in templates_of(@chosen_strips) key template.own.name {
      <TemplateDrawing template={template} width={F64(pie.width_mm)}/>
    }
  </section>
  <section class="paper laying">
    <h2>"Laying plan"</h2>
    <p>"{plan.legend} This drawing isn't to scale."</p>
    <div class="on-screen">
      <Zoomable label="Laying plan"><Plan pie={pie} cut_strips={cut_strips} only={only}/></Zoomable>
    </div>
    <div class="on-paper"><Plan pie={pie} cut_strips={cut_strips} only={only}/></div>
  </section>
}

view LongestPiece(current: PieceCm) {
  <div class="longest">
    <Slider
      label="Longest piece"
      unit="cm"
      least={least_piece_cm}
      most={most_piece_cm}
      current={current}
      on.pick={if PieceCm.of(value) is some(cm) { kitchen.perform(:set_longest_piece(cm)) }}
    />
  </div>
}

view Instructions(pie: Pie, summary: Summary) {
  <p class="summary">"Strips {pie.width_mm} mm wide, for a {pie.design.dish_cm} cm dish."</p>
  <p class="summary totals">
    "{summary.pieces.with_noun("piece", "pieces")}, "
    "with {summary.joins_in_view.with_noun("join", "joins")} in view. "
    "Roll a sheet {summary.long_cm} by {summary.wide_cm} cm."
  </p>
  <p>
    "Print at actual size, and tape each piece's rows together at the dashed ends. "
    "The hatched tips are spare, to press into the crust or the next piece. "
    "Every number is on the templates twice: lay its "
    <b>"over"</b>
    " on top of its shaded "
    <b>"under"</b> "."
  </p>
  <svg
    class="row"
    viewBox="0 0 180 6"
    width="180mm"
    role="img"
    aria-label="A ruler that should measure 5 cm"
  >
    <pattern
      id="hatching"
      width="1"
      height="1"
      patternUnits="userSpaceOnUse"
      patternTransform="rotate(45)"
    >
      <path class="hatch" d="M0.5 0v1"/>
    </pattern>
    <g transform="translate({name_margin} 0)"><Ruler/></g>
  </svg>
}

pub view Ruler() {
  <path class="cut ruler" d="M0 1v4h50v-4m-10 2v2m-10 -2v2m-10 -2v2m-10 -2v2"/>
  <text class="aside" x="53" y="4">"On paper, this ruler should measure 5 cm."</text>
}

// Each piece of a shared template has its own neighbors, so none is named.
table meeting(end: End, is_shared: Bool, neighbor: Str) -> Text {
  :crust   | _     | _ => "Meets the crust"
  :hidden  | true  | _ => "A hidden join"
  :in_view | true  | _ => "A join that will show"
  :hidden  | false | _ => "Meets {neighbor}, in a hidden join"
  :in_view | false | _ => "Meets {neighbor}, in a join that will show"
}

view TemplateDrawing(template: Template, width: F64) {
  piece = template.own.piece
  is_shared = template.count() > 1
  names = template.names().join(", ")
  name = if is_shared { "{template.own.name} ×{template.count()}" } else { template.own.name }

  <div
    class="template"
    role="group"
    aria-label="{if is_shared { "Pieces" } else { "Piece" }} {names}"
  >
    <h3>
      if is_shared { "Cut {template.count()}: " }
      "{names} "
      <small>"{(in_mm(piece.length()) / 10.0).to_fixed(1)} cm"</small>
    </h3>
    for i, row in piece.rows key i {
      (is_first, is_last) = (i == 0, i + 1 == piece.rows.size)
      above = word_margin + (if is_first { end_margin } else { 0.0 })
      below = word_margin + (if is_last { end_margin } else { 0.0 })
      <svg
        class="row"
        viewBox="{-name_margin} {-above} {name_margin + longest_row_mm + 1.0} {above + width + below}"
        width="180mm"
      >
        <text class="aside" x={-name_margin} y={width / 2.0}>"{i + 1}/{piece.rows.size}"</text>
        <Outline
          row={row}
          name={name}
          width={width}
          start_spare={if is_first { in_mm(piece.start.spare) } else { 0.0 }}
          end_spare={if is_last { in_mm(piece.end.spare) } else { 0.0 }}
        />
        if is_first {
          <Note
            words={meeting(piece.start.meets, is_shared, template.own.before)}
            x={0.0}
            edge={0.0}
            y={1.8 - above}
          />
        }
        if is_last {
          <Note
            words={meeting(piece.end.meets, is_shared, template.own.after)}
            x={row.length_mm()}
            edge={width}
            y={width + below - 1.8}
          />
        }
      </svg>
    }
    if is_shared and not piece.marks().is_empty() { <OtherNumbers template={template}/> }
  </div>
}

// The outline has only its own piece's numbers, and every crossing has to be printed twice.
view OtherNumbers(template: Template) {
  <p class="lead-in">
    "The numbers above are for {template.own.name}. In the same order, the others have these:"
  </p>
  <dl class="others">
    for other in template.others key other.name {
      <div>
        <dt>{other.name}</dt>
        <dd>
          for i, mark in other.piece.marks() key i {
            <span class="listed" class.under={not mark.is_over}>
              <b>{mark.number}</b>
              " {level(mark)}"
            </span>
          }
        </dd>
      </div>
    }
  </dl>
}

fn level(mark: Mark) -> Str {
  if mark.is_over { "over" } else { "under" }
}

// The words have a line to their corner of the piece, and run whichever way has more room.
view Note(words: Str, x: F64, edge: F64, y: F64) {
  live runs_left = x > longest_row_mm / 2.0

  <path class="leader" d="M{x} {edge}V{y}"/>
  <text
    class="aside meets"
    class.runs-left={@runs_left}
    x={x + (if @runs_left { -1.0 } else { 1.0 })}
    y={y}
  >
    {words}
  </text>
}

// An end that has no spare is taped to another row.
view Outline(row: Row, name: Str, width: F64, start_spare: F64, end_spare: F64) {
  live length = row.length_mm()
  live size = min(0.55 * width, 4.5)
  live gap = widest_gap_mm(row.marks, row.from_mm + start_spare, row.to_mm - end_spare)

  // If the name doesn't fit between the marks, it goes above their numbers.
  live is_crowded = @gap.1 - @gap.0 < 0.75 * @size * F64(name.char_count())

  <rect class="pastry" width={@length} height={width}/>
  for i, mark in row.marks key i {
    <rect
      class="band"
      class.under={not mark.is_over}
      x={mark.from_mm() - row.from_mm}
      width={mark.to_mm() - mark.from_mm()}
      height={width}
    />
  }
  if start_spare > 0.0 { <Spare from={0.0} length={start_spare} width={width}/> }
  if end_spare > 0.0 {
    <Spare from={@length - end_spare} length={end_spare} width={width}/>
  }
  for i, mark in row.marks key i {
    <Number
      mark={mark}
      x={mark.middle_mm() - row.from_mm}
      y={width * (if @is_crowded { 0.7 } else { 0.5 })}
      size={@size}
      width={width}
    />
  }
  if @is_crowded {
    <text class="name" x={@length / 2.0} y={0.25 * width} font-size={min(0.4 * width, 4.5)}>
      {name}
    </text>
  } else {
    <text class="name" x={(@gap.0 + @gap.1) / 2.0 - row.from_mm} y={width / 2.0} font-size={@size}>
      {name}
    </text>
  }
  <path class="cut" d="M0 0h{@length}M0 {width}h{@length}"/>
  <path class="cut" class.join={start_spare == 0.0} d="M0 0v{width}"/>
  <path class="cut" class.join={end_spare == 0.0} d="M{@length} 0v{width}"/>
}

view Spare(from: F64, length: F64, width: F64) {
  <rect class="spare" x={from} width={length} height={width} fill="url(#hatching)"/>
}

view Number(mark: Mark, x: F64, y: F64, size: F64, width: F64) {
  <g class="mark" class.under={not mark.is_over}>
    <text class="crossing-number" x={x} y={y} font-size={size}>{mark.number}</text>
    <text
      class="level"
      x={x}
      y={if mark.is_over { -1.8 } else { width + 1.8 }}
      font-size={min(0.45 * width, 2.8)}
    >
      {level(mark)}
    </text>
  </g>
}

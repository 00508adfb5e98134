// A template as it's printed, at true size. Lengths here are in millimeters.
import ./flat { End, in_mm }
import ./marks { Mark, widest_gap_mm }
import ./rows { Row, longest_row_mm }
import ./ruler { Ruler }
import ./templates { Template }

// A row has its place in a margin on its left, and the words "over" and "under" above and below it.
// Beyond those, a piece's first and last rows say what its ends meet.
const name_margin = 9.0
const word_margin = 4.0
const end_margin = 3.5

// This keeps the line at the end of the longest row from being cut off.
const right_margin = 1.0

pub const row_width_mm = name_margin + longest_row_mm + right_margin

// This goes above the templates, and also has the hatching that their spare is filled with.
pub view RulerRow() {
  <svg
    class="row"
    viewBox="0 0 {row_width_mm} 6"
    width="{row_width_mm}mm"
    role="img"
    aria-label="A ruler that should measure 5 cm"
  >
    <pattern
      id="hatching"
      width="1"
      height="1"
      patternUnits="userSpaceOnUse"
      patternTransform="rotate(45)"
    >
      <path class="hatch" d="M0.5 0v1"/>
    </pattern>
    <g transform="translate({name_margin} 0)"><Ruler/></g>
  </svg>
}

// Each piece of a shared template has its own neighbors, so none is named.
table meeting(end: End, is_shared: Bool, neighbor: Str) -> Text {
  :crust   | _     | _ => "Meets the crust"
  :hidden  | true  | _ => "A hidden join"
  :in_view | true  | _ => "A join that will show"
  :hidden  | false | _ => "Meets {neighbor}, in a hidden join"
  :in_view | false | _ => "Meets {neighbor}, in a join that will show"
}

pub view TemplateDrawing(template: Template, width: F64) {
  piece = template.own.piece
  is_shared = template.count() > 1
  names = template.names().join(", ")
  name = if is_shared { "{template.own.name} ×{template.count()}" } else { template.own.name }

  <div
    class="template"
    role="group"
    aria-label="{if is_shared { "Pieces" } else { "Piece" }} {names}"
  >
    <h3>
      if is_shared { "Cut {template.count()}: " }
      "{names} "
      <small>"{(in_mm(piece.length()) / 10.0).to_fixed(1)} cm"</small>
    </h3>
    for i, row in piece.rows key i {
      (is_first, is_last) = (i == 0, i + 1 == piece.rows.size)
      above = word_margin + (if is_first { end_margin } else { 0.0 })
      below = word_margin + (if is_last { end_margin } else { 0.0 })
      <svg
        class="row"
        viewBox="{-name_margin} {-above} {row_width_mm} {above + width + below}"
        width="{row_width_mm}mm"
      >
        <text class="aside" x={-name_margin} y={width / 2.0}>"{i + 1}/{piece.rows.size}"</text>
        <Outline
          row={row}
          name={name}
          width={width}
          start_spare={if is_first { in_mm(piece.start.spare) } else { 0.0 }}
          end_spare={if is_last { in_mm(piece.end.spare) } else { 0.0 }}
        />
        if is_first {
          <Note
            words={meeting(piece.start.meets, is_shared, template.own.before)}
            x={0.0}
            edge={0.0}
            y={1.8 - above}
          />
        }
        if is_last {
          <Note
            words={meeting(piece.end.meets, is_shared, template.own.after)}
            x={row.length_mm()}
            edge={width}
            y={width + below - 1.8}
          />
        }
      </svg>
    }
    if is_shared and not piece.marks().is_empty() { <OtherNumbers template={template}/> }
  </div>
}

// The outline has only its own piece's numbers, and every crossing has to be printed twice.
view OtherNumbers(template: Template) {
  <p class="lead-in">
    "The numbers above are for {template.own.name}. In the same order, the others have these:"
  </p>
  <dl class="others">
    for other in template.others key other.name {
      <div>
        <dt>{other.name}</dt>
        <dd>
          for i, mark in other.piece.marks() key i {
            <span class="listed" class.under={not mark.is_over}>
              <b>{mark.number}</b>
              " {level(mark)}"
            </span>
          }
        </dd>
      </div>
    }
  </dl>
}

fn level(mark: Mark) -> Str {
  if mark.is_over { "over" } else { "under" }
}

// The words have a line to their corner of the piece, and run whichever way has more room.
view Note(words: Str, x: F64, edge: F64, y: F64) {
  live runs_left = x > longest_row_mm / 2.0

  <path class="leader" d="M{x} {edge}V{y}"/>
  <text
    class="aside meets"
    class.runs-left={@runs_left}
    x={x + (if @runs_left { -1.0 } else { 1.0 })}
    y={y}
  >
    {words}
  </text>
}

// An end that has no spare is taped to another row.
view Outline(row: Row, name: Str, width: F64, start_spare: F64, end_spare: F64) {
  live length = row.length_mm()
  live size = min(0.55 * width, 4.5)
  live gap = widest_gap_mm(row.marks, row.from_mm + start_spare, row.to_mm - end_spare)

  // If the name doesn't fit between the marks, it goes above their numbers.
  live is_crowded = @gap.1 - @gap.0 < 0.75 * @size * F64(name.char_count())

  <rect class="pastry" width={@length} height={width}/>
  for i, mark in row.marks key i {
    <rect
      class="band"
      class.under={not mark.is_over}
      x={mark.from_mm() - row.from_mm}
      width={mark.to_mm() - mark.from_mm()}
      height={width}
    />
  }
  if start_spare > 0.0 { <Spare from={0.0} length={start_spare} width={width}/> }
  if end_spare > 0.0 {
    <Spare from={@length - end_spare} length={end_spare} width={width}/>
  }
  for i, mark in row.marks key i {
    <Number
      mark={mark}
      x={mark.middle_mm() - row.from_mm}
      y={width * (if @is_crowded { 0.7 } else { 0.5 })}
      size={@size}
      width={width}
    />
  }
  if @is_crowded {
    <text class="name" x={@length / 2.0} y={0.25 * width} font-size={min(0.4 * width, 4.5)}>
      {name}
    </text>
  } else {
    <text class="name" x={(@gap.0 + @gap.1) / 2.0 - row.from_mm} y={width / 2.0} font-size={@size}>
      {name}
    </text>
  }
  <path class="cut" d="M0 0h{@length}M0 {width}h{@length}"/>
  <path class="cut" class.join={start_spare == 0.0} d="M0 0v{width}"/>
  <path class="cut" class.join={end_spare == 0.0} d="M{@length} 0v{width}"/>
}

view Spare(from: F64, length: F64, width: F64) {
  <rect class="spare" x={from} width={length} height={width} fill="url(#hatching)"/>
}

view Number(mark: Mark, x: F64, y: F64, size: F64, width: F64) {
  <g class="mark" class.under={not mark.is_over}>
    <text class="crossing-number" x={x} y={y} font-size={size}>{mark.number}</text>
    <text
      class="level"
      x={x}
      y={if mark.is_over { -1.8 } else { width + 1.8 }}
      font-size={min(0.45 * width, 2.8)}
    >
      {level(mark)}
    </text>
  </g>
}

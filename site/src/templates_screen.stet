// The Templates screen, which shows what will be printed.
import extra/zoomable { Zoomable }
import ./kitchen
import ./pie { Pie }
import ./pieces { CutStrip, cut_strips_of }
import ./plan { Plan }
import ./poster { Poster }
import ./print_bar { PrintBar }
import ./summary { Summary }
import ./template_drawing { RulerRow, TemplateDrawing, row_width_mm }
import ./templates { templates_of }

pub view TemplatesScreen(finished: Frozen<Pie>?) {
  var chosen: Size? = none
  var is_plan_alone = false
  live cut_strips: List<CutStrip> = if finished is some(pie) { cut_strips_of(pie) } else { [] }

  // The chosen strip may have gone, as after an undo.
  live only: Size? = if @chosen is some(strip) and strip < @cut_strips.size { strip } else { none }

  <div class="desk" style.--row-width="{row_width_mm}mm">
    <PrintBar
      strip_count={finished?.strip_count()}
      only={@only}
      is_plan_alone={edit @is_plan_alone}
      on.choose={@chosen = value}
    />
    match finished {
      none => <p class="paper empty" role="status">
        if kitchen.is_opening_link {
          "A link is opening, and its pie is being woven. "
        } else {
          "The pie is being woven. "
        }
        "The templates will be here when it's done."
      </p>
      some(_) if @cut_strips.is_empty() => <p class="paper empty">
        "There's nothing to cut yet. Draw a line on the pie, and its template will be here."
      </p>
      some(pie) if @is_plan_alone => <Poster pie={pie} cut_strips={@cut_strips}/>
      some(pie) => <Papers pie={pie} cut_strips={@cut_strips} only={@only}/>
    }
  </div>
}

view Papers(pie: Pie, cut_strips: List<CutStrip>, only: Size?) {
  live chosen_strips = cut_strips.filter(cut_strip => only is none or only == cut_strip.strip)

  <section class="paper">
    <h2>"Cutting templates"</h2>
    <Instructions
      pie={pie}
      summary={Summary.of(@chosen_strips.flat_map(cut_strip => cut_strip.pieces), pie.width_mm)}
    />
    for template in templates_of(@chosen_strips) key template.own.name {
      <TemplateDrawing template={template} width={F64(pie.width_mm)}/>
    }
  </section>
  <section class="paper laying">
    <h2>"Laying plan"</h2>
    <p>"{plan.legend} This drawing isn't to scale."</p>
    <div class="on-screen">
      <Zoomable label="Laying plan"><Plan pie={pie} cut_strips={cut_strips} only={only}/></Zoomable>
    </div>
    <div class="on-paper"><Plan pie={pie} cut_strips={cut_strips} only={only}/></div>
  </section>
}

view Instructions(pie: Pie, summary: Summary) {
  <p class="summary">"Strips {pie.width_mm} mm wide, for a {pie.design.dish_cm} cm dish."</p>
  <p class="summary totals">
    "{summary.pieces.with_noun("piece", "pieces")}, "
    "with {summary.joins_in_view.with_noun("join", "joins")} in view. "
    "Roll a sheet {summary.long_cm} by {summary.wide_cm} cm."
  </p>
  <p>
    "Print at actual size, and tape each piece's rows together at the dashed ends. "
    "The hatched tips are spare, to press into the crust or the next piece. "
    "Every number is on the templates twice: lay its "
    <b>"over"</b>
    " on top of its shaded "
    <b>"under"</b> "."
  </p>
  <RulerRow/>
}

// The recipe card beside the pie, which has its settings and its figures.
import icons { Icon }
import ./design { Line }
import ./drawing
import ./kitchen
import ./patterns { Pattern }
import ./shaping
import ./templates
import ./tools

pub view Panel() {
  <aside class="panel" aria-label="Settings">
    <section><tools.Chooser/></section>
    <Patterns/>
    <Figures/>
  </aside>
}

view Patterns() {
  <section>
    <h2>"Start from"</h2>
    <div class="patterns">
      for pattern in Pattern.all {
        <button class="plain" on.click={kitchen.change(:start_from(pattern.lines()))}>
          <Thumbnail lines={pattern.lines()}/>
          {pattern.label}
        </button>
      }
      <button
        class="plain"
        on.click={kitchen.change(:start_from(patterns.surprise(Random.below(1_000_000))))}
      >
        <span class="disc"><Icon name={icons.dices}/></span>
        "Surprise"
      </button>
      <button class="plain" on.click={kitchen.change(:start_from([]))}>
        <Thumbnail lines={[]}/>
        "Bare pie"
      </button>
    </div>
  </section>
}

view Thumbnail(lines: List<Line>) {
  live curves =
    lines.flat_map(line => shaping.shapes_of(line)).map(shape => shape.curve.resampled(60.0))

  <svg class="disc" viewBox="-1000 -1000 2000 2000" aria-hidden="true">
    <path d={drawing.path_of(@curves)}/>
  </svg>
}

view Figures() {
  live total_mm = List
    .filled_by(kitchen.pie.strip_count(), strip => templates.length_of(kitchen.pie, strip))
    .sum()

  <dl class="figures">
    <div><dt>"Strips"</dt><dd>{kitchen.pie.strip_count()}</dd></div>
    <div><dt>"Crossings"</dt><dd>{kitchen.pie.crossings().size}</dd></div>
    <div><dt>"To cut"</dt><dd>"{(@total_mm / 10.0).to_fixed(0)} cm"</dd></div>
  </dl>
}

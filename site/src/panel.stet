// The recipe card beside the pie, which has its settings and its figures.
import icons { Icon }
import ./controls { Button, Slider }
import ./design {
  DishCm, Line, WidthMm, largest_dish_cm, narrowest_mm, smallest_dish_cm, widest_mm,
}
import ./drawing
import ./flat { in_mm }
import ./kitchen
import ./links
import ./oven
import ./patterns { Pattern }
import ./pieces
import ./shaping
import ./tools

pub view Panel() {
  <aside class="panel" aria-label="Settings">
    <section><tools.Chooser/></section>
    <Patterns/>
    <Sizes/>
    <Figures/>
    <div class="finish"><oven.BakeButton/><links.ShareButton/></div>
  </aside>
}

view Patterns() {
  <section>
    <h2>"Start from"</h2>
    <div class="patterns">
      for pattern in Pattern.all {
        <Button class="plain" on.click={kitchen.change(:start_from(pattern.lines()))}>
          <Thumbnail lines={pattern.lines()}/>
          {pattern.label}
        </Button>
      }
      <Button
        class="plain"
        on.click={kitchen.change(:start_from(patterns.surprise(Random.below(1_000_000))))}
      >
        <span class="disc"><Icon name={icons.dices}/></span>
        "Surprise"
      </Button>
      <Button class="plain" on.click={kitchen.change(:start_from([]))}>
        <Thumbnail lines={[]}/>
        "Bare pie"
      </Button>
    </div>
  </section>
}

view Thumbnail(lines: List<Line>) {
  live curves =
    lines.flat_map(line => shaping.shapes_of(line)).map(shape => shape.curve.resampled(60.0))

  <svg class="disc" viewBox="-1000 -1000 2000 2000" aria-hidden="true">
    <path d={drawing.path_of(@curves)}/>
  </svg>
}

view Sizes() {
  live design = kitchen.pie.design

  <section>
    <Slider
      label="Strip width"
      unit="mm"
      least={narrowest_mm}
      most={widest_mm}
      current={@design.width_mm}
      on.pick={if WidthMm.of(value) is some(mm) { kitchen.change(:set_width(mm)) }}
    />
    if kitchen.pie.width_mm < @design.width_mm {
      <p class="narrowed" role="status">
        "Cut to {kitchen.pie.width_mm} mm, so that this design fits."
      </p>
    }
    <Slider
      label="Dish size"
      unit="cm"
      least={smallest_dish_cm}
      most={largest_dish_cm}
      current={@design.dish_cm}
      on.pick={if DishCm.of(value) is some(cm) { kitchen.change(:set_dish(cm)) }}
    />
  </section>
}

view Figures() {
  live total = pieces.cut_strips_of(kitchen.pie)
    .sum(cut_strip => cut_strip.pieces.sum(piece => piece.length()))

  <dl class="figures">
    <div><dt>"Strips"</dt><dd>{kitchen.pie.strip_count()}</dd></div>
    <div><dt>"Crossings"</dt><dd>{kitchen.pie.crossings().size}</dd></div>
    <div><dt>"To cut"</dt><dd>"{(in_mm(@total) / 10.0).to_fixed(0)} cm"</dd></div>
  </dl>
}

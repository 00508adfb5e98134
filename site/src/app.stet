import ./design { Design }
import ./patterns { Pattern }
import ./picture
import ./pie { Pie }

live pie = Pie.of(Design { lines: Pattern.rosette.lines() }) else panic("the rosette has room")

view Page() {
  <div class="app light">
    <header class="masthead">
      <hgroup>
        <h1>"The Woven Pie Pen"</h1>
        <p>"Draw any tangle, and it weaves itself in pastry."</p>
      </hgroup>
    </header>
    <main class="stage">
      <div class="board"><picture.Filling/><picture.Pastry pie={@pie}/></div>
    </main>
  </div>
}

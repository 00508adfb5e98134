import site
import widgets/toasts
import widgets/tooltips
import ./panel { Panel }
import ./stage { Stage }

// A dense design is nudged about five times as fast in Wasm as in JavaScript.
const config = site.Config { wasm: ["site/src/nudge"] }

view Page() {
  <div class="app light">
    <header class="masthead">
      <hgroup>
        <h1>"The Woven Pie Pen"</h1>
        <p>"Draw any tangle, and it weaves itself in pastry."</p>
      </hgroup>
    </header>
    <main class="workbench">
      <Stage/>
      <Panel/>
    </main>
    <toasts.ToastList/>
    <tooltips.Tooltips/>
  </div>
}

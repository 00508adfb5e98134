import icons { Icon }
import site
import widgets/tabs
import widgets/toasts
import widgets/tooltips
import ./keys
import ./kitchen
import ./panel { Panel }
import ./pie { Pie }
import ./stage { Stage }
import ./templates_screen { TemplatesScreen }
import ./version { Version }

// A dense design is nudged about five times as fast in Wasm as in JavaScript.
const config = site.Config { wasm: ["site/src/nudge"] }

// The page flips a crossing in just one place, and the pie's own uses have claims.
claim never uses Pie.flip except [
  Version.with_flip,
  Pie.of,
  Pie.at_first_try,
  Pie.changed_to,
  Pie.unflip_all,
]

claim never uses Storage.set except [kitchen.finish_step]

table Screen | label: Str {
  pie        | "Pie"
  templates  | "Templates"
}

view Page() {
  var screen = Screen.pie

  <div class="app light" on.keydown={if @screen == :pie { keys.press(event) }}>
    <header class="masthead">
      <hgroup>
        <h1>"The Woven Pie Pen"</h1>
        <p>"Draw any tangle, and it weaves itself in pastry."</p>
      </hgroup>
      <tabs.Tabs
        id="screens"
        aria-label="Screens"
        items={Screen.all}
        selected={@screen}
        on.select={@screen = value}
      >
        view label(screen) {
          if screen == :pie { <Icon name={icons.cherry}/> } else { <Icon name={icons.scissors}/> }
          {screen.label}
        }
      </tabs.Tabs>
    </header>
    <main>
      <tabs.Panel id="screens">
        match @screen {
          :pie => <div class="workbench"><Stage/><Panel/></div>
          :templates => <TemplatesScreen finished={kitchen.finished_pie}/>
        }
      </tabs.Panel>
    </main>
    <toasts.ToastList/>
    <tooltips.Tooltips/>
  </div>
}

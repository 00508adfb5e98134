// A link to a pie. The whole design is after the link's #, so nothing is sent to any server.
import browser
import codec
import icons { Icon }
import json
import router
import widgets/toasts
import ./design { Design }
import ./kitchen

fn written(design: Design) -> Text { codec.base64_url(json.encode(design)) }

fn design_in(fragment: Str) -> Design? {
  bytes = try codec.from_base64(fragment)
  json.try_decode<Design>(try bytes.utf8())
}

action copy_link() {
  skip if running

  pie = kitchen.finished_pie else return
  link = "{window.location.origin}{window.location.pathname}#{written(pie.design)}"
  if await Clipboard.write(link) {
    toasts.show("A link to this pie has been copied.", kind: :success)
  } else {
    toasts.show("This browser wouldn't copy the link.", kind: :error)
  }
}

// Opening a link saves nothing, so Undo or a reload brings back the baker's own pie.
task open_link {
  restart on router.fragment()

  if router.fragment().is_empty() { return }
  if design_in(router.fragment()) is some(design) {
    kitchen.change(:open(design))
  } else {
    toasts.show("That link is damaged, so here is your own pie.", kind: :warning)
  }

  // Otherwise a reload would open the link again, over whatever has been drawn since.
  router.replace("?")
}

pub view ShareButton() {
  <button disabled={kitchen.finished_pie is none} on.click={copy_link()}>
    <Icon name={icons.link}/>"Copy link"
  </button>
}

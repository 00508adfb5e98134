// The keyboard shortcuts for working on the pie.
import widgets/shortcuts { Command }
import ./kitchen
import ./oven
import ./tools { Tool }

type Shortcut = pick(Tool) | bake | undo | redo

var listener = shortcuts.Listener()

live commands: List<Command<Shortcut>> = Tool.all.map(tool => Command {
  id: Shortcut.pick(tool),
  label: tool.label,
  keys: tool.key,
})
  + [
    Command { id: Shortcut.bake, label: "Bake", keys: "b" },
    Command { id: Shortcut.undo, label: "Undo", keys: "mod+z" },
    Command { id: Shortcut.redo, label: "Redo", keys: "mod+shift+z" },
    Command { id: Shortcut.redo, label: "Redo", keys: "mod+y" },
  ]

pub fn press(event: KeyEvent) {
  shortcut = @listener.press(event, @commands) else return
  match shortcut {
    :pick(tool) => tools.pick(tool)
    :bake => oven.bake()
    :undo => kitchen.perform(:undo)
    :redo => kitchen.perform(:redo)
  }
}

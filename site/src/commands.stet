// The keyboard's shortcuts.
import widgets/shortcuts { Command }
import ./clock
import ./studio
import ./tools { Tool }

pub type Action = choose(Tool) | pause | fast_forward | undo | redo | give_up

pub const all: List<Command<Action>> = Tool.all.map(tool => Command {
  id: Action.choose(tool),
  label: tool.title,
  keys: tool.key,
})
  + [
    Command { id: Action.pause, label: "Pause or play", keys: "p" },
    Command { id: Action.fast_forward, label: "Fast forward", keys: "f" },
    Command { id: Action.undo, label: "Undo", keys: "mod+z" },
    Command { id: Action.redo, label: "Redo", keys: "mod+shift+z" },
    Command { id: Action.give_up, label: "Give up a stroke", keys: "escape" },
  ]

var listener = shortcuts.Listener()

pub fn hear(event: KeyEvent) {
  chosen = @listener.press(event, all) else return
  match chosen {
    :choose(tool) => studio.choose(tool)
    :pause => clock.toggle_pause()
    :fast_forward => clock.toggle_fast()
    :undo => studio.undo()
    :redo => studio.redo()
    :give_up => studio.give_up_stroke()
  }
}

// The keyboard's shortcuts.
import widgets/shortcuts { Command, Listener }
import ./editor
import ./outdoors

pub type Shortcut = toss | gust | pause | shape | nibble | mend | undo | redo

pub const commands: List<Command<Shortcut>> = [
  Command { id: :toss, label: "Toss seeds", keys: "t" },
  Command { id: :gust, label: "Send a gust", keys: "g" },
  Command { id: :pause, label: "Pause or play", keys: "p" },
  Command { id: :shape, label: "Shape the wing", keys: "s" },
  Command { id: :nibble, label: "Nibble holes", keys: "n" },
  Command { id: :mend, label: "Mend holes", keys: "m" },
  Command { id: :undo, label: "Undo", keys: "mod+z" },
  Command { id: :redo, label: "Redo", keys: "mod+shift+z" },
]

var listener = Listener()

pub fn press(event: KeyEvent) {
  shortcut = @listener.press(event, commands) else return
  match shortcut {
    :toss => outdoors.toss()
    :gust => outdoors.gust()
    :pause => if not event.repeat { outdoors.toggle_pause() }
    :shape => editor.pick_up(:shape)
    :nibble => editor.pick_up(:nibble)
    :mend => editor.pick_up(:mend)
    :undo => editor.undo()
    :redo => editor.redo()
  }
}

// The keyboard's shortcuts.
import widgets/shortcuts { Command }
import ./play

pub type Action = adjust | let_go | put_back | undo | redo

pub const all: List<Command<Action>> = [
  Command { id: :adjust, label: "Adjust the cuts", keys: "a" },
  Command { id: :let_go, label: "Let go", keys: "escape" },
  Command { id: :put_back, label: "Put the piece back", keys: "backspace" },
  Command { id: :undo, label: "Undo", keys: "mod+z" },
  Command { id: :redo, label: "Redo", keys: "mod+shift+z" },
]

var listener = shortcuts.Listener()

pub fn press(event: KeyEvent) {
  action = @listener.press(event, all) else return
  play.change(game => match action {
    :adjust => game.adjust_cuts()
    :let_go => game.let_go()
    :put_back => game.put_back()
    :undo => game.undo()
    :redo => game.redo()
  })
}

// The keyboard's shortcuts.
import widgets/shortcuts { Command }
import ./play

pub type Action = adjust | suggest | let_go | put_back | undo | redo

pub const all: List<Command<Action>> = [
  Command { id: :adjust, label: "Adjust the cuts", keys: "a" },
  Command { id: :suggest, label: "Suggest a change", keys: "s" },
  Command { id: :let_go, label: "Let go", keys: "escape" },
  Command { id: :put_back, label: "Put the piece back", keys: "backspace" },
  Command { id: :undo, label: "Undo", keys: "mod+z" },
  Command { id: :redo, label: "Redo", keys: "mod+shift+z" },
]

var listener = shortcuts.Listener()

pub fn press(event: KeyEvent) {
  action = @listener.press(event, all) else return
  match action {
    :adjust => play.change(game => game.adjust_cuts())
    :suggest => play.ask()
    :let_go => play.change(game => game.let_go())
    :put_back => play.change(game => game.put_back())
    :undo => play.change(game => game.undo())
    :redo => play.change(game => game.redo())
  }
}

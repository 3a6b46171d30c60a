// The commands' names and keys, and the buttons that run them.
import icons { Icon }
import widgets/dialog
import widgets/shortcuts
import ../play/command { Command }
import ../play/game { Game }
import ../play/refusal { refusal }

pub const keys: List<shortcuts.Command<Command>> = [
  shortcuts.Command { id: :turn, label: "Turn", keys: "r" },
  shortcuts.Command { id: :turn_back, label: "Turn back", keys: "shift+r" },
  shortcuts.Command { id: :flip, label: "Flip", keys: "f" },
  shortcuts.Command { id: :split, label: "Split", keys: "s" },
  shortcuts.Command { id: :merge, label: "Merge", keys: "m" },
  shortcuts.Command { id: :select_next, label: "Select the next piece", keys: "n" },
  shortcuts.Command { id: :place, label: "Place", keys: "p" },
  shortcuts.Command { id: :put_back, label: "Put back", keys: "backspace" },
  shortcuts.Command { id: :left, label: "Move left", keys: "left" },
  shortcuts.Command { id: :right, label: "Move right", keys: "right" },
  shortcuts.Command { id: :up, label: "Move up", keys: "up" },
  shortcuts.Command { id: :down, label: "Move down", keys: "down" },
  shortcuts.Command { id: :deselect, label: "Let go", keys: "escape" },
  shortcuts.Command { id: :hint, label: "Hint", keys: "h" },
  shortcuts.Command { id: :undo, label: "Undo", keys: "mod+z" },
  shortcuts.Command { id: :redo, label: "Redo", keys: "mod+shift+z" },
  shortcuts.Command { id: :start_over, label: "Start over" },
]

// A button that can't be used is dimmed but still takes a press, so that the game can say why.
pub view CommandButton(edit game: Game, command: Command, icon: icons.Drawing, ...button) {
  entry = keys.first_where(key => key.id == command) else return
  <button
    aria-disabled={refusal(@game, command) is not none}
    data-tip={entry.label}
    data-tip-keys={if entry.keys.size == 1 { entry.keys.upper_ascii() }}
    on.click={@game.run(command)}
    ...
  >
    <Icon name={icon}/>
    <span>{entry.label}</span>
  </button>
}

// Some keys, such as N and the arrows, have no button whose tooltip could name them.
pub view KeysButton() {
  var is_open = false

  <button class="ghost keys" data-tip="Keys" on.click={@is_open = true}>
    <Icon name={icons.keyboard}/>
    <span>"Keys"</span>
  </button>
  if @is_open {
    <dialog.Dialog aria-label="The keys" on.close={@is_open = false}>
      <h2 tabindex="-1" autofocus>"The keys"</h2>
      <shortcuts.Sheet commands={keys}/>
      <footer><button on.click={@is_open = false}>"Close"</button></footer>
    </dialog.Dialog>
  }
}

pub view PieceTools(edit game: Game) {
  live is_placed = @game.selected_tile()?.is_placed else false

  <div class="tools" role="group" aria-label="The selected piece">
    <CommandButton game={edit @game} command={:turn} icon={icons.rotate_cw}/>
    <CommandButton game={edit @game} command={:flip} icon={icons.flip_vertical_2}/>
    <CommandButton game={edit @game} command={:split} icon={icons.scissors}/>
    <CommandButton game={edit @game} command={:merge} icon={icons.shrink}/>
    <CommandButton
      game={edit @game}
      command={if @is_placed { :put_back } else { :place }}
      icon={if @is_placed { icons.inbox } else { icons.move }}
    />
  </div>
}

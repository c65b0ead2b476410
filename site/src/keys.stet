// The keys that work while a place is selected.
import icons { Icon }
import widgets/menus
import widgets/shortcuts { Command }
import ../../share/block { Side }

pub type KeyAction = go(Side) | turn | take_out | close

pub const key_commands: List<Command<KeyAction>> = [
  Command { id: :go(:top), label: "Select the place above", keys: "up" },
  Command { id: :go(:bottom), label: "Select the place below", keys: "down" },
  Command { id: :go(:left), label: "Select the place to the left", keys: "left" },
  Command { id: :go(:right), label: "Select the place to the right", keys: "right" },
  Command { id: :turn, label: "Turn the block to the right", keys: "r" },
  Command { id: :take_out, label: "Take the block out", keys: "delete" },
  Command { id: :close, label: "Select nothing", keys: "escape" },
]

pub view KeysHelp() {
  <menus.Popover class="ghost icon wide-only" aria-label="Keys" data-tip="Keys" popup_label="Keys">
    view label() { <Icon name={icons.keyboard}/> }
    <p class="muted">"While a place is selected:"</p>
    <shortcuts.Sheet commands={key_commands}/>
  </menus.Popover>
}

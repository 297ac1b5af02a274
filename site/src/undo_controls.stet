// The ways to ask for Undo and Redo: the buttons, the keys and the browser's own menus.
import icons { Icon }
import widgets/shortcuts { Command }
import ./history { Act }
import ./walkthrough

const undo_keys: List<Command<Act>> = [
  Command { id: Act.undo, label: "Undo", keys: "mod+z" },
  Command { id: Act.redo, label: "Redo", keys: "mod+shift+z" },
]

// In a text field, browsers take this for Redo as well.
const undo_keys_in_field = undo_keys + [Command { id: Act.redo, label: "Redo", keys: "mod+y" }]

var listener = shortcuts.Listener()

// The name field has a history of its own, which doesn't know whose name it held. So these keys
// aren't left to it, as they usually are to a text field.
pub fn hear_undo_key(key: KeyEvent) {
  offered = if key.in_text_field { undo_keys_in_field } else { undo_keys }
  act = @listener.press(KeyEvent { ..key, in_text_field: false }, offered) else return
  history.perform(act)
}

// The browser's menus can ask for the field's history too. So can the keys in Twist along, where
// they do nothing, since the buttons are out of reach.
pub fn hear_undo_menu(change: TextEvent) {
  act: Act = match change.input_type {
    "historyUndo" => :undo
    "historyRedo" => :redo
    else => return
  }

  change.prevent_default()
  if not walkthrough.is_open { history.perform(act) }
}

pub view UndoButtons() {
  <button
    class="ghost icon"
    aria-label="Undo"
    data-tip="Undo"
    disabled={not history.can_undo}
    on.click={history.perform(:undo)}
  >
    <Icon name={icons.undo_2}/>
  </button>
  <button
    class="ghost icon"
    aria-label="Redo"
    data-tip="Redo"
    disabled={not history.can_redo}
    on.click={history.perform(:redo)}
  >
    <Icon name={icons.redo_2}/>
  </button>
}

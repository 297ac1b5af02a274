import icons { Icon }
import widgets/shortcuts { Command }
import widgets/toasts
import widgets/tooltips
import ./history
import ./recipe { Recipe }
import ./repertoire
import ./shelf { Repertoire, Starters }
import ./stage { Stage }
import ./studio
import ./walkthrough { Walkthrough }
import ./workbench { Workbench }
import ./zoo

type Shortcut = undo | redo

const commands: List<Command<Shortcut>> = [
  Command { id: Shortcut.undo, label: "Undo", keys: "mod+z" },
  Command { id: Shortcut.redo, label: "Redo", keys: "mod+shift+z" },
]

// In a text field, browsers take this for Redo as well.
const field_commands = commands + [Command { id: Shortcut.redo, label: "Redo", keys: "mod+y" }]

var listener = shortcuts.Listener()

// The name field has a history of its own, which doesn't know whose name it held. So these keys
// aren't left to it, as they usually are to a text field.
fn hear(key: KeyEvent) {
  offered = if key.in_text_field { field_commands } else { commands }
  run(@listener.press(KeyEvent { ..key, in_text_field: false }, offered) else return)
}

// The browser's menus can ask for the field's history too. So can the keys in Twist along, where
// they do nothing, since the buttons are out of reach.
fn hear_edit(change: TextEvent) {
  shortcut: Shortcut = match change.input_type {
    "historyUndo" => :undo
    "historyRedo" => :redo
    else => return
  }

  change.prevent_default()
  if not walkthrough.is_open { run(shortcut) }
}

fn run(shortcut: Shortcut) {
  match shortcut {
    :undo => history.perform(:undo)
    :redo => history.perform(:redo)
  }
}

view Page() {
  <main on.keydown={hear(event)} on.beforeinput={hear_edit(event)}>
    <Masthead/>
    <div class="studio">
      <div class="showcase"><Stage/><Starters/></div>
      <Workbench/>
    </div>
    <Repertoire/>
    <Recipe/>
    <Walkthrough/>
    <toasts.ToastList/>
    <tooltips.Tooltips/>
  </main>
}

view Masthead() {
  live is_kept = repertoire.has(studio.current)

  <header class="masthead">
    <hgroup>
      <h1>"Balloon Animal " <em>"Inventor"</em></h1>
      <p>"Mix up a creature, and get the order of twists that makes it."</p>
    </hgroup>
    <div class="row">
      <button
        class="ghost icon"
        aria-label="Undo"
        data-tip="Undo"
        disabled={not history.can_undo}
        on.click={history.perform(:undo)}
      >
        <Icon name={icons.undo_2}/>
      </button>
      <button
        class="ghost icon"
        aria-label="Redo"
        data-tip="Redo"
        disabled={not history.can_redo}
        on.click={history.perform(:redo)}
      >
        <Icon name={icons.redo_2}/>
      </button>
      <button disabled={@is_kept} on.click={repertoire.keep(studio.current)}>
        <Icon name={icons.heart}/>
        if @is_kept { "Kept" } else { "Keep it" }
      </button>
      <button
        class="primary"
        on.click={studio.switch_to(zoo.surprise(u64(Random.below(1_000_000_000))))}
      >
        <Icon name={icons.dices}/>"Surprise me"
      </button>
    </div>
  </header>
}

// Lays out the page.
import icons { Icon }
import widgets/toasts
import widgets/tooltips
import ./recipe { Recipe }
import ./repertoire
import ./shelf { Repertoire, Starters }
import ./stage { Stage }
import ./studio
import ./undo_controls { UndoButtons, hear_undo_key, hear_undo_menu }
import ./walkthrough { Walkthrough }
import ./workbench { Workbench }
import ./zoo

view Page() {
  <main on.keydown={hear_undo_key(event)} on.beforeinput={hear_undo_menu(event)}>
    <Masthead/>
    <div class="studio">
      <div class="showcase"><Stage/><Starters/></div>
      <Workbench/>
    </div>
    <Repertoire/>
    <Recipe/>
    <Walkthrough/>
    <toasts.ToastList/>
    <tooltips.Tooltips/>
  </main>
}

view Masthead() {
  live is_kept = repertoire.has(studio.current)

  <header class="masthead">
    <hgroup>
      <h1>"Balloon Animal " <em>"Inventor"</em></h1>
      <p>"Mix up a creature, and get the order of twists that makes it."</p>
    </hgroup>
    <div class="row">
      <UndoButtons/>
      <button disabled={@is_kept} on.click={repertoire.keep(studio.current)}>
        <Icon name={icons.heart}/>
        if @is_kept { "Kept" } else { "Keep it" }
      </button>
      <button
        class="primary"
        on.click={studio.switch_to(zoo.surprise(u64(Random.below(1_000_000_000))))}
      >
        <Icon name={icons.dices}/>"Surprise me"
      </button>
    </div>
  </header>
}

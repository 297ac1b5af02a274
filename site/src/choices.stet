// The controls for her say in the plan, and the sentence about what it costs.
import ./anatomy
import ./guide
import ./network { TwinChoice }
import ./parts { Part, Style }
import ./studio

pub view PartChoices(style: Style) {
  live part = style.part
  live sets = anatomy.doublable_sets(style)
  live has_own_balloon = studio.current.piece(@part).has_own_balloon
  live chosen = studio.current.piece(@part).twin_choices.size + Int(@has_own_balloon)

  <details class="choices">
    <summary>
      <span>"Doubling and balloons"</span>
      if @chosen > 0 {
        <span class="badge primary">{@chosen.with_noun("choice", "choices")}</span>
      }
    </summary>
    for set in @sets { <SetChoice part={@part} set={set}/> }
    if @sets.is_empty() { <p class="muted">"There's nothing to double here."</p> }
    <label>
      <input
        type="checkbox"
        checked={@has_own_balloon}
        disabled={style.is_absent()}
        on.change={studio.change(studio.current.with_own_balloon(@part, checked))}
      />
      "Own balloon"
    </label>
  </details>
}

view SetChoice(part: Part, set: Str) {
  live title = guide.capitalized(set)

  <div class="set">
    <span class="set-name">{@title}</span>
    <div class="segmented" role="group" aria-label="Double the {set}">
      for choice in TwinChoice.all {
        <button
          class="small"
          aria-label="{@title}: {choice.label}"
          aria-pressed={choice == studio.current.twin_choice(part, set)}
          on.click={studio.change(studio.current.with_twin_choice(part, set, choice))}
        >
          {choice.label}
        </button>
      }
    </div>
  </div>
}

pub view ChoicesVerdict() {
  if not studio.has_choices { return }

  <div class="choices-verdict">
    if studio.choices_verdict is some(verdict) {
      <p>{verdict}</p>
    } else {
      <p class="remembered">"You have choices remembered for other styles."</p>
    }
    <button class="small" on.click={studio.clear_choices()}>"Clear my choices"</button>
  </div>
}

// The controls for the entertainer's balloons, and for what to do where one route can't work.
import ./network { Remedy }
import ./settings
import ./studio

pub view Options() {
  <div class="options">
    <div role="group" aria-labelledby="remedy">
      <p id="remedy">"Where a single route can't work"</p>
      <div class="segmented">
        for remedy in Remedy.all {
          <button aria-pressed={remedy == settings.remedy} on.click={settings.set_remedy(remedy)}>
            {remedy.label}
          </button>
        }
      </div>
    </div>
    <p class="verdict">{studio.doubling_verdict}</p>
    <div class="length">
      <label class="slider">
        <span>"Balloon length"</span>
        <output>"{settings.stock.length} cm"</output>
        <input
          type="range"
          aria-label="Balloon length"
          min="90"
          max="160"
          value={settings.stock.length}
          on.input={settings.set_balloon_length(value)}
        />
      </label>
      <label class="offcuts">
        <input
          type="checkbox"
          checked={settings.uses_offcuts}
          on.change={settings.set_offcuts(checked)}
        />
        "Use offcuts"
      </label>
    </div>
    <label class="slider">
      <span>"Each twist takes"</span>
      <output>"{settings.stock.twist_allowance} cm"</output>
      <input
        type="range"
        aria-label="Each twist takes"
        min="1"
        max="5"
        value={settings.stock.twist_allowance}
        on.input={settings.set_twist_allowance(value)}
      />
    </label>
  </div>
}

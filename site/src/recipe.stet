// The instructions: each balloon laid out flat, and then a card for each of its steps.
import icons { Icon }
import ./choices { ChoicesVerdict }
import ./guide { Instruction }
import ./network { Stock }
import ./notices
import ./offcuts { Source }
import ./options { Options }
import ./picture { Picture }
import ./plan { Balloon }
import ./sharing { SharingButtons }
import ./sketches
import ./strip { Strip }
import ./studio
import ./supplies
import ./walkthrough

pub view Recipe() {
  live plan = studio.model.plan

  <section class="recipe" id="recipe" aria-label="Instructions">
    <header>
      <h2>"How to twist the {studio.name}"</h2>
      <ul class="supplies" aria-label="Balloons to take">
        for (color, count) in supplies.balloons_to_take(studio.sources) key color {
          <li>
            <i style.background-color="hsl({color.hue} {color.saturation}% {color.lightness}%)"></i>
            {count.with_noun("{color.name} balloon", "{color.name} balloons")}
          </li>
        }
        if supplies.offcut_tally(studio.sources) is some(tally) {
          <li><Icon name={icons.scissors}/>{tally}</li>
        }
      </ul>
      <SharingButtons/>
    </header>
    <Options/>
    <ChoicesVerdict/>
    for i, notice in notices.split_notices(@plan) key i {
      <p class="alert warning split">{notice}</p>
    }
    <div class="balloons">
      for i, balloon in @plan.balloons key i {
        <BalloonSteps
          number={i + 1}
          balloon={balloon}
          source={studio.sources[i]}
          stock={@plan.stock}
        />
      }
    </div>
  </section>
}

view BalloonSteps(number: Int, balloon: Balloon, source: Source, stock: Stock) {
  // Balloons with few steps share a row.
  <article class="balloon panel" style.flex-basis="{max(2, balloon.steps.size) * 224 + 30}px">
    <header>
      <h3>"Balloon {number}: {balloon.color.name}"</h3>
      <p class="sum">{guide.arithmetic(balloon, source, stock)}</p>
    </header>
    <p class="preparation">{guide.preparation(balloon, source)}</p>
    <Strip balloon={balloon} source={source} stock={stock}/>
    <ol>
      for instruction in studio.instructions if instruction.balloon == number {
        <Card instruction={instruction} source={source}/>
      }
    </ol>
  </article>
}

view Card(instruction: Instruction, source: Source) {
  <li class="step">
    <button
      class="plain"
      aria-label="Enlarge step {instruction.number}"
      on.click={walkthrough.open_at(instruction.number)}
    >
      <Picture scene={sketches.for_step(instruction.number)} aria-hidden="true"/>
    </button>
    <div class="step-title">
      <span class="step-number">{instruction.number}</span>
      <h4><span>{instruction.title}</span>" "<b>"{instruction.step.length} cm"</b></h4>
    </div>
    <p>{instruction.wording(source)}</p>
  </li>
}

// The instructions: each balloon laid out flat, and then a card for each of its steps.
import ./guide { Instruction }
import ./network { Stock, knot_allowance }
import ./options { Options }
import ./picture { Picture }
import ./plan { Balloon }
import ./sketches
import ./studio

pub view Recipe() {
  live plan = studio.model.plan

  <section class="recipe" id="recipe" aria-label="Instructions">
    <header>
      <h2>"How to twist the {studio.name}"</h2>
      <ul class="supplies" aria-label="Balloons to take">
        for (color, count) in guide.supplies(@plan) key color {
          <li>
            <i style.background-color="hsl({color.hue} {color.saturation}% {color.lightness}%)"></i>
            {count.with_noun("{color.name} balloon", "{color.name} balloons")}
          </li>
        }
      </ul>
    </header>
    <Options/>
    for i, balloon in @plan.balloons key i {
      <BalloonSteps number={i + 1} balloon={balloon} stock={@plan.stock}/>
    }
  </section>
}

view BalloonSteps(number: Int, balloon: Balloon, stock: Stock) {
  <article class="balloon panel">
    <header>
      <h3>"Balloon {number}: {balloon.color.name}"</h3>
      <p class="sum">{guide.arithmetic(balloon, stock)}</p>
    </header>
    <Strip balloon={balloon} stock={stock}/>
    <ol>
      for instruction in studio.instructions if instruction.balloon == number {
        <Card instruction={instruction}/>
      }
    </ol>
  </article>
}

// The balloon laid out straight and to scale, with a gap for each twist's allowance.
view Strip(balloon: Balloon, stock: Stock) {
  live color = balloon.color
  live spare = stock.length - balloon.length_used(stock)
  live percent = 100.0 / F64(stock.length)

  <div
    class="strip"
    class.dark-latex={@color.lightness < 45}
    aria-hidden="true"
    style.color="hsl({@color.hue} {@color.saturation}% {@color.lightness}%)"
  >
    <span class="knot" style.width="{F64(knot_allowance) * @percent}%"></span>
    for i, step in balloon.steps key i {
      <span class="bubble" style.width="{F64(step.length) * @percent}%"><b>{step.length}</b></span>
      <span class="twist" style.width="{F64(stock.twist_allowance) * @percent}%"></span>
    }
    <span class="spare" style.width="{F64(@spare) * @percent}%"></span>
  </div>
}

view Card(instruction: Instruction) {
  <li class="step">
    <Picture scene={sketches.for_step(instruction.number)} aria-hidden="true"/>
    <span class="step-number">{instruction.number}</span>
    <h4><span>{instruction.title}</span>" "<b>"{instruction.step.length} cm"</b></h4>
    <p>{instruction.wording()}</p>
  </li>
}

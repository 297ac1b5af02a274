import ./network { Stock, knot_allowance, tie_off_allowance }
import ./offcuts { Source }
import ./plan { Balloon }

// The balloon laid out straight and to scale, with a gap for each twist's allowance. The whole
// width stands for a new balloon, so an offcut ends short of it.
pub view Strip(balloon: Balloon, source: Source, stock: Stock, featured: Int? = none) {
  live color = balloon.color
  live spare = source.length - balloon.length_used(stock)
  live percent = 100.0 / F64(stock.length)

  <div
    class="strip"
    class.dark-latex={@color.lightness < 45}
    aria-hidden="true"
    style.color="hsl({@color.hue} {@color.saturation}% {@color.lightness}%)"
  >
    <span class="knot" style.width="{F64(knot_allowance) * @percent}%"></span>
    for i, step in balloon.steps key i {
      <span
        class="bubble"
        class.featured={step.bubble == featured}
        style.width="{F64(step.length) * @percent}%"
      >
        <b>{step.length}</b>
      </span>
      <span class="twist" style.width="{F64(stock.twist_allowance) * @percent}%"></span>
    }
    <span class="tie-off" style.width="{F64(tie_off_allowance) * @percent}%"></span>
    <span class="spare" style.width="{F64(@spare) * @percent}%"></span>
  </div>
}

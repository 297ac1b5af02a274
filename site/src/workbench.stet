// The controls that swap, color and stretch the body parts.
import widgets/tabs
import ./camera { Frame }
import ./choices { PartChoices }
import ./color { Color }
import ./design { Piece }
import ./parts { Part, Style }
import ./picture { Picture }
import ./scene
import ./studio

const sample_frame = Frame { width: 240.0, height: 150.0, margin: 14.0 }

pub view Workbench() {
  live piece = studio.current.piece(studio.open_part)

  <section class="workbench panel" aria-label="Body parts">
    <tabs.Tabs
      id="parts"
      aria-label="Body parts"
      items={Part.all}
      selected={studio.open_part}
      on.select={studio.open(value)}
    >
      view label(part) { {part.label} }
    </tabs.Tabs>
    <tabs.Panel id="parts">
      <div class="styles">
        for style in studio.open_part.styles() {
          <StyleButton style={style} color={@piece.color} is_chosen={style == @piece.style}/>
        }
      </div>
      <Swatches piece={@piece}/>
      <PartChoices style={@piece.style}/>
    </tabs.Panel>
    <h2>"Proportions"</h2>
    <div class="sliders">
      for part in Part.all { <LengthSlider piece={studio.current.piece(part)}/> }
    </div>
  </section>
}

view StyleButton(style: Style, color: Color, is_chosen: Bool) {
  <button class="plain tile" aria-pressed={is_chosen} on.click={studio.choose_style(style)}>
    <Picture scene={scene.sample(style, color, sample_frame)} aria-hidden="true"/>
    {style.label}
  </button>
}

view Swatches(piece: Piece) {
  live part = piece.style.part

  <fieldset class="swatches" disabled={piece.style.is_absent()} aria-label="{@part.label} color">
    for color in Color.all {
      <button
        class="plain swatch"
        style.background-color="hsl({color.hue} {color.saturation}% {color.lightness}%)"
        aria-label={color.label}
        aria-pressed={color == piece.color}
        data-tip={color.label}
        on.click={studio.change(studio.current.with_color(@part, color))}
      ></button>
    }
    <button class="link small" on.click={studio.change(studio.current.all_in(piece.color))}>
      "Make it {piece.color.name} all over"
    </button>
  </fieldset>
}

view LengthSlider(piece: Piece) {
  live part = piece.style.part

  <label class="slider" class.absent={piece.style.is_absent()}>
    <span>{@part.label}</span>
    <output>
      if piece.style.is_absent() { "none" } else { "{piece.length} cm" }
    </output>
    <input
      type="range"
      key={piece.style}
      aria-label="{@part.label} length"
      min={piece.style.shortest}
      max={piece.style.longest}
      value={piece.length}
      disabled={piece.style.is_absent()}
      on.input={studio.adjust(@part.name, studio.current.with_length(@part, value))}
      on.change={studio.finish_adjusting()}
    />
  </label>
}

// A creature that's trying on styles. The lengths and twin choices that it remembers are
// outside its Design, so no link or kept creature can hold them.
import ./design { Design, TwinChoices, differs_only_in }
import ./parts { Part, Style }

// What belongs to a style, and not to its part.
data Fit { length: Int, twin_choices: TwinChoices }

// `set_aside` has the fit of each style that she has tried, and isn't wearing now.
pub type Fitting { pub readonly design: Design, set_aside: Map<Style, Fit> }
  claim every style, fit in @set_aside { style.shortest <= fit.length <= style.longest }

// The fit that a style last had on this creature, if it has been tried.
spec fn Fitting.last_fit(self, style: Style) -> Fit? {
  worn = @design.piece(style.part)
  if worn.style != style { return @set_aside.get(style) }
  Fit { length: worn.length, twin_choices: worn.twin_choices }
}

pub fn Fitting.new(design: Design) -> Fitting { Fitting { design, set_aside: Map() } }

// The same creature, with other lengths, colors, choices or name.
pub fn Fitting.altered_to(self, design: Design) -> Fitting { Fitting { ..self, design } }

pub fn Fitting.with_style(self, style: Style) -> Fitting {
  claim result.design.piece(style.part).style == style
  claim result.design.piece(style.part).color == @design.piece(style.part).color
  claim result.design.piece(style.part).has_own_balloon == @design.piece(style.part).has_own_balloon
  claim differs_only_in(style.part, result.design, @design)

  // No style that has been tried loses its fit, whether it's put on, taken off or neither.
  claim every tried: Style {
    if @last_fit(tried) is not none { result.last_fit(tried) == @last_fit(tried) }
  }

  // A style that's new takes the part's proportion and begins at Auto, and no other comes to count
  // as tried.
  claim if @last_fit(style) is none { result.design == @design.with_style(style) }
  claim every other: Style {
    if other != style and @last_fit(other) is none { result.last_fit(other) is none }
  }

  worn = @design.piece(style.part)
  var set_aside = @set_aside
  set_aside[worn.style] = Fit { length: worn.length, twin_choices: worn.twin_choices }
  swapped = @design.with_style(style)
  fit = set_aside.swap_remove(style) else return Fitting { design: swapped, set_aside }
  design =
    swapped.with_length(style.part, fit.length).with_twin_choices(style.part, fit.twin_choices)
  Fitting { design, set_aside }
}

// Whether she has any choice, on the creature or remembered for another style.
pub fn Fitting.has_choices(self) -> Bool {
  @design.has_choices() or @set_aside.any((_, fit) => not fit.twin_choices.is_empty())
}

pub fn Fitting.without_choices(self) -> Fitting {
  // No choice is left, and none can come back with a style. Every length is still remembered.
  claim result.design == @design.without_choices()
  claim every style: Style {
    match @last_fit(style) {
      some(fit) => result.last_fit(style) is some(now)
        and now.length == fit.length
        and now.twin_choices.is_empty()
      none => result.last_fit(style) is none
    }
  }

  var set_aside = @set_aside
  for _, edit fit in set_aside { fit.twin_choices = Map() }

  Fitting { design: @design.without_choices(), set_aside }
}

// Trying any styles for a part, and coming back, leaves the creature as it was. Each stage comes
// from choosing a style in the one before.
pub proof fn comes_back(stages: [Fitting], part: Part) {
  require stages.size > 0
  require every i in 1..stages.size {
    chosen = stages[i].design.piece(part).style
    stages[i - 1].with_style(chosen) returns _
      and identical(stages[i], stages[i - 1].with_style(chosen))
  }

  spec start = stages[0].design
  spec end = stages[stages.size - 1]
  spec own = start.piece(part)
  claim end.last_fit(own.style) == stages[0].last_fit(own.style)
  claim end.design.piece(part).color == own.color
  claim end.design.piece(part).has_own_balloon == own.has_own_balloon
  claim differs_only_in(part, end.design, start)
  claim if end.design.piece(part).style == own.style { end.design == start }

  if stages.size > 1 {
    before = stages[stages.size - 2]
    comes_back(stages[..stages.size - 1], part)
    prove before.last_fit(own.style) == stages[0].last_fit(own.style)
    prove before.last_fit(own.style) is not none
    prove identical(end, before.with_style(end.design.piece(part).style))
    prove end.last_fit(own.style) == before.last_fit(own.style)
    prove differs_only_in(part, end.design, before.design)
  }
}

// A creature that's trying on styles. The lengths that it remembers are outside its Design, so no
// link or kept creature can hold them.
import ./design { Design, differs_only_in }
import ./parts { Part, Style }

// `set_aside` has the length that each style had when it was last swapped for another.
pub type Fitting { pub readonly design: Design, set_aside: Map<Style, Int> }
  claim every style, length in @set_aside { style.shortest <= length <= style.longest }

// The length that a style last had on this creature, if it has been tried.
spec fn Fitting.last_length(self, style: Style) -> Int? {
  worn = @design.piece(style.part)
  if worn.style == style { worn.length } else { @set_aside.get(style) }
}

pub fn Fitting.new(design: Design) -> Fitting { Fitting { design, set_aside: Map() } }

// The same creature, with other lengths, colors or name.
pub fn Fitting.altered_to(self, design: Design) -> Fitting { Fitting { ..self, design } }

pub fn Fitting.with_style(self, style: Style) -> Fitting {
  claim result.design.piece(style.part).style == style
  claim result.design.piece(style.part).color == @design.piece(style.part).color
  claim differs_only_in(style.part, result.design, @design)

  // No style that has been tried loses its length, whether it's put on, taken off or neither.
  claim every tried: Style {
    if @last_length(tried) is not none { result.last_length(tried) == @last_length(tried) }
  }

  // A style that's new takes the part's proportion, and no other comes to count as tried.
  claim if @last_length(style) is none { result.design == @design.with_style(style) }
  claim every other: Style {
    if other != style and @last_length(other) is none { result.last_length(other) is none }
  }

  worn = @design.piece(style.part)
  var set_aside = @set_aside
  set_aside[worn.style] = worn.length
  swapped = @design.with_style(style)
  length = set_aside.get(style) else return Fitting { design: swapped, set_aside }
  Fitting { design: swapped.with_length(style.part, length), set_aside }
}

// Trying any styles for a part, and coming back, leaves the creature as it was. Each stage comes
// from choosing a style in the one before.
pub proof fn comes_back(stages: [Fitting], part: Part) {
  require stages.size > 0
  require every i in 1..stages.size {
    chosen = stages[i].design.piece(part).style
    stages[i - 1].with_style(chosen) returns _
      and identical(stages[i], stages[i - 1].with_style(chosen))
  }

  spec start = stages[0].design
  spec end = stages[stages.size - 1]
  spec own = start.piece(part)
  claim end.last_length(own.style) == own.length and end.design.piece(part).color == own.color
  claim differs_only_in(part, end.design, start)
  claim if end.design.piece(part).style == own.style { end.design == start }

  if stages.size > 1 { comes_back(stages[..stages.size - 1], part) }
}

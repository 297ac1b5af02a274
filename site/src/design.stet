// What the entertainer has chosen: a style, a length and a color for each body part, and any say
// that she wants in how it's planned.
import ./color { Color }
import ./network { TwinChoice }
import ./parts { Part, Style }

// All that she has chosen for one part. Own balloon stays through a change of style, as the color
// does. The twin choices belong to the style, as the length does.
pub data Piece {
  style: Style,
  length: Int,
  color: Color,
  has_own_balloon: Bool = false,
  twin_choices: TwinChoices = Map(),
} where style.shortest <= length <= style.longest

// Her choices for a style, by the name of the set. A set at Auto is left out, so that going back to
// Auto gives the very same creature.
pub type TwinChoices = Map<Text, TwinChoice>

pub type Design { pieces: List<Piece>, pub readonly given_name: Text = "" }
  claim @pieces.size == Part.all.size
  claim every i, piece in @pieces { Int(piece.style.part) == i }

// The classic balloon dog, with these pieces in place of its own.
pub fn Design.new(color: Color, changes: [Piece] = []) -> Design {
  var design = Design {
    pieces: [
      usual(:snout, color), usual(:perky_ears, color), usual(:no_horns, color),
      usual(:straight_neck, color), usual(:slim_body, color), usual(:classic_legs, color),
      usual(:no_wings, color), usual(:perky_tail, color),
    ],
  }

  for piece in changes { design.put(piece) }

  design
}

pub fn usual(style: Style, color: Color) -> Piece { Piece { style, length: style.usual, color } }

pub fn Design.piece(self, part: Part) -> read Piece { @pieces[Int(part)] }

pub fn Design.twin_choice(self, part: Part, set: Str) -> TwinChoice {
  @piece(part).twin_choices.get(set) else :auto
}

fn Design.put(edit self, piece: Piece) { @pieces[Int(piece.style.part)] = piece }

// The new style keeps the part's proportion, so a giraffe's neck stays long.
pub fn Design.with_style(self, style: Style) -> Design {
  claim result.piece(style.part).style == style
  claim result.piece(style.part).color == @piece(style.part).color
  claim result.piece(style.part).has_own_balloon == @piece(style.part).has_own_balloon
  claim result.piece(style.part).twin_choices.is_empty()
  claim differs_only_in(style.part, result, self)

  before = @piece(style.part)
  is_fresh = before.style.is_absent()
  length = if is_fresh { style.usual } else { before.length * style.usual / before.style.usual }
  in_range = length.clamp(style.shortest, style.longest)
  var changed = self
  changed.put(Piece { ..before, style, length: in_range, twin_choices: Map() })
  changed
}

pub fn Design.with_length(self, part: Part, length: Int) -> Design {
  spec piece = @piece(part)
  claim result.piece(part).style == piece.style and result.piece(part).color == piece.color
  claim if piece.style.shortest <= length <= piece.style.longest {
    result.piece(part).length == length
  }

  claim differs_only_in(part, result, self) and has_same_choices(result, self)

  before = @piece(part)
  var changed = self
  changed.put(Piece { ..before, length: length.clamp(before.style.shortest, before.style.longest) })
  changed
}

pub spec fn differs_only_in(part: Part, one: Design, other: Design) -> Bool {
  one.given_name == other.given_name
    and every i, piece in one.pieces { i == Int(part) or piece == other.pieces[i] }
}

spec fn has_same_choices(one: Design, other: Design) -> Bool {
  every i, piece in one.pieces {
    piece.has_own_balloon == other.pieces[i].has_own_balloon
      and piece.twin_choices == other.pieces[i].twin_choices
  }
}

// A part that's absent and matched the body goes on matching it, ready for when it's added.
pub fn Design.with_color(self, part: Part, color: Color) -> Design {
  claim has_same_choices(result, self)

  var changed = self
  for edit piece in changed.pieces {
    follows = part == :body and piece.style.is_absent() and piece.color == @piece(:body).color
    if follows or piece.style.part == part { piece.color = color }
  }

  changed
}

pub fn Design.all_in(self, color: Color) -> Design {
  claim has_same_choices(result, self)

  Design { ..self, pieces: @pieces.map(piece => Piece { ..piece, color }) }
}

// The set is one that `anatomy.doublable_sets` lists for the part's style.
pub fn Design.with_twin_choice(self, part: Part, set: Str, choice: TwinChoice) -> Design {
  claim result.twin_choice(part, set) == choice
  claim every other: Text {
    other == set or result.twin_choice(part, other) == @twin_choice(part, other)
  }

  claim result.piece(part)
    == Piece { ..@piece(part), twin_choices: result.piece(part).twin_choices }
  claim differs_only_in(part, result, self)

  var twin_choices = copy @piece(part).twin_choices
  if choice == :auto { _ = twin_choices.swap_remove(set) } else { twin_choices[set] = choice }
  @with_twin_choices(part, twin_choices)
}

pub fn Design.with_twin_choices(self, part: Part, twin_choices: TwinChoices) -> Design {
  var changed = self
  changed.put(Piece { ..@piece(part), twin_choices })
  changed
}

pub fn Design.with_own_balloon(self, part: Part, has_own_balloon: Bool) -> Design {
  var changed = self
  changed.put(Piece { ..@piece(part), has_own_balloon })
  changed
}

pub fn Design.has_choices(self) -> Bool {
  @pieces.any(piece => piece.has_own_balloon or not piece.twin_choices.is_empty())
}

pub fn Design.without_choices(self) -> Design {
  claim not result.has_choices()
  claim if not @has_choices() { result == self }

  pieces = @pieces.map(piece => Piece { ..piece, has_own_balloon: false, twin_choices: Map() })
  Design { ..self, pieces }
}

pub fn Design.named(self, name: Str) -> Design { Design { ..self, given_name: name } }

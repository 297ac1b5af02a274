// What the entertainer has chosen: a style, a length and a color for each body part.
import ./color { Color }
import ./parts { Part, Style }

pub data Piece { style: Style, length: Int, color: Color }
  where style.shortest <= length <= style.longest

pub type Design { pieces: List<Piece>, pub readonly given_name: Text = "" }
  claim @pieces.size == Part.all.size
  claim every i, piece in @pieces { Int(piece.style.part) == i }

// The classic balloon dog, with these pieces in place of its own.
pub fn Design.new(color: Color, changes: [Piece] = []) -> Design {
  var design = Design {
    pieces: [
      usual(:snout, color), usual(:perky_ears, color), usual(:no_horns, color),
      usual(:straight_neck, color), usual(:slim_body, color), usual(:classic_legs, color),
      usual(:no_wings, color), usual(:perky_tail, color),
    ],
  }

  for piece in changes { design.put(piece) }

  design
}

pub fn usual(style: Style, color: Color) -> Piece { Piece { style, length: style.usual, color } }

pub fn Design.piece(self, part: Part) -> Piece { @pieces[Int(part)] }

fn Design.put(edit self, piece: Piece) { @pieces[Int(piece.style.part)] = piece }

// The new style keeps the part's proportion, so a giraffe's neck stays long.
pub fn Design.with_style(self, style: Style) -> Design {
  claim result.piece(style.part).style == style
  claim result.piece(style.part).color == @piece(style.part).color
  claim differs_only_in(style.part, result, self)

  before = @piece(style.part)
  is_fresh = before.style.is_absent()
  length = if is_fresh { style.usual } else { before.length * style.usual / before.style.usual }
  var changed = self
  changed.put(Piece { ..before, style, length: length.clamp(style.shortest, style.longest) })
  changed
}

pub fn Design.with_length(self, part: Part, length: Int) -> Design {
  spec piece = @piece(part)
  claim result.piece(part).style == piece.style and result.piece(part).color == piece.color
  claim if piece.style.shortest <= length <= piece.style.longest {
    result.piece(part).length == length
  }

  claim differs_only_in(part, result, self)

  before = @piece(part)
  var changed = self
  changed.put(Piece { ..before, length: length.clamp(before.style.shortest, before.style.longest) })
  changed
}

pub spec fn differs_only_in(part: Part, one: Design, other: Design) -> Bool {
  one.given_name == other.given_name
    and every i, piece in one.pieces { i == Int(part) or piece == other.pieces[i] }
}

// A part that's absent and matched the body goes on matching it, ready for when it's added.
pub fn Design.with_color(self, part: Part, color: Color) -> Design {
  var changed = self
  for piece in @pieces {
    follows = part == :body and piece.style.is_absent() and piece.color == @piece(:body).color
    if follows or piece.style.part == part { changed.put(Piece { ..piece, color }) }
  }

  changed
}

pub fn Design.all_in(self, color: Color) -> Design {
  Design { ..self, pieces: @pieces.map(piece => Piece { ..piece, color }) }
}

pub fn Design.named(self, name: Str) -> Design { Design { ..self, given_name: name } }

// The pieces as text for a link, such as "snout-10-pink.perky_ears-10-pink.…".
pub fn Design.code(self) -> Text {
  @pieces.map(piece => "{piece.style.name}-{piece.length}-{piece.color.name}").join(".")
}

pub fn from_code(code: Str) -> Design? {
  var pieces = List<Piece>()
  for word in code.split('.') { pieces.push(try read_piece(word)) }

  if pieces.map(piece => piece.style.part) != Part.all { return none }
  Design(:red, changes: pieces)
}

fn read_piece(word: Str) -> Piece? {
  [style_name, digits, color_name] = word.split('-').list() else return none
  (style, length) = (try Style.from_name(style_name), try digits.to_int())
  if length < style.shortest or length > style.longest { return none }
  Piece { style, length, color: try Color.from_name(color_name) }
}

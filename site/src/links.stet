// A design's code, which is how it's written in a link and in the repertoire.
import ./anatomy
import ./color { Color }
import ./design { Design, Piece, TwinChoices }
import ./network { TwinChoice }
import ./parts { Part, Style }

const own_balloon_word = "own_balloon"

// The pieces as text, such as "snout-10-pink.perky_ears-10-pink.…". A piece's choices follow its
// color, as in "spiky_body-9-green-always_body-never_spike-own_balloon". They're sorted, since the
// repertoire knows a creature by its code.
pub fn code_for(design: Design) -> Text {
  Part.all
    .map(part => {
      piece = design.piece(part)
      var words = piece.twin_choices.map((set, choice) => word_for(set, choice)).sorted()
      if piece.has_own_balloon { words.push(own_balloon_word) }
      "{piece.style.name}-{piece.length}-{piece.color.name}" + words.map(word => "-{word}").join("")
    })
    .join(".")
}

fn word_for(set: Str, choice: TwinChoice) -> Text {
  "{choice.name}_{set.replace(" ", "_").replace("-", "_")}"
}

pub fn from_code(code: Str) -> Design? {
  var pieces = List<Piece>()
  for text in code.split('.') { pieces.push(try read_piece(text)) }

  if pieces.map(piece => piece.style.part) != Part.all { return none }
  Design(:red, changes: pieces)
}

fn read_piece(text: Str) -> Piece? {
  words = text.split('-').list()
  [style_name, digits, color_name, ..] = words else return none
  (style, length) = (try Style.from_name(style_name), try digits.to_int())
  if length < style.shortest or length > style.longest { return none }

  choices = words[3..]
  has_own_balloon = choices.has(own_balloon_word)
  twin_choices = read_twin_choices(choices, style)

  // A word that's left over doesn't suit the style, or is a second choice for the same thing.
  if choices.size != twin_choices.size + Int(has_own_balloon) { return none }
  Piece { style, length, color: try Color.from_name(color_name), has_own_balloon, twin_choices }
}

fn read_twin_choices(words: [Str], style: Style) -> TwinChoices {
  var twin_choices: TwinChoices = Map()
  if words.is_empty() { return twin_choices }
  for set in anatomy.doublable_sets(style) {
    for choice in [TwinChoice.always, TwinChoice.never] {
      if words.has(word_for(set, choice)) { twin_choices[set] = choice }
    }
  }

  twin_choices
}

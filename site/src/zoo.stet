// Ready-made animals to start from, random ones, and names for everything in between.
import random
import ./color { Color }
import ./design { Design, Piece, usual }
import ./parts { Part, Style }

pub data Animal { key name: Text, design: Design }

pub const animals: List<Animal> = [
  animal("Dog", :pink, []),
  animal("Dragon", :green, [
    piece(:jaws, 12, :lime), usual(:no_ears, :green), piece(:unicorn_horn, 9, :orange),
    piece(:straight_neck, 19, :green), piece(:spiky_body, 9, :green),
    piece(:classic_legs, 10, :green), usual(:dragon_wings, :orange), piece(:curly_tail, 38, :green),
  ]),
  animal("Giraffe", :yellow, [
    usual(:round_ears, :yellow), piece(:feelers, 7, :brown), piece(:straight_neck, 34, :yellow),
    piece(:classic_legs, 22, :yellow), piece(:perky_tail, 7, :yellow),
  ]),
  animal("Elephant", :blue, [
    usual(:trunk, :blue), piece(:jumbo_ears, 40, :blue), piece(:straight_neck, 8, :blue),
    piece(:plump_body, 20, :blue), piece(:classic_legs, 13, :blue), piece(:perky_tail, 6, :blue),
  ]),
  animal("Pegasus", :white, [
    piece(:snout, 13, :white), piece(:perky_ears, 7, :white), usual(:unicorn_horn, :yellow),
    piece(:straight_neck, 17, :white), piece(:slim_body, 22, :white),
    piece(:classic_legs, 17, :white), usual(:feathered_wings, :purple), usual(:curly_tail, :pink),
  ]),
  animal("Flamingo", :pink, [
    piece(:button_nose, 9, :pink), usual(:no_ears, :pink), piece(:swan_neck, 34, :pink),
    usual(:plump_body, :pink), piece(:bird_legs, 26, :orange), piece(:fan_tail, 24, :pink),
  ]),
  animal("Bunny", :teal, [
    piece(:button_nose, 7, :teal), piece(:bunny_ears, 38, :teal), piece(:straight_neck, 7, :teal),
    piece(:plump_body, 13, :teal), piece(:paws, 8, :teal), piece(:perky_tail, 5, :white),
  ]),
  animal("Reindeer", :brown, [
    piece(:button_nose, 11, :brown), usual(:no_ears, :brown), piece(:antlers, 11, :yellow),
    piece(:ruff, 9, :red), piece(:slim_body, 21, :brown), piece(:classic_legs, 17, :brown),
    piece(:perky_tail, 6, :brown),
  ]),
]

fn animal(name: Str, color: Color, pieces: [Piece]) -> Animal {
  Animal { name, design: Design(color, changes: pieces) }
}

fn piece(style: Style, length: Int, color: Color) -> Piece { Piece { style, length, color } }

pub fn name_of(design: Design) -> Text {
  if design.given_name.is_blank() { suggested_name(design) } else { design.given_name.trim() }
}

// A ready-made animal keeps its name until one of its parts is swapped for another style.
pub fn suggested_name(design: Design) -> Text {
  for known in animals {
    if styles_of(known.design) == styles_of(design) { return known.name }
  }

  stem = first_word(design, [:wings, :horns, :ears]) else "Bubble"
  noun = "{stem}{design.piece(:face).style.word}"
  adjective = first_word(design, [:body, :neck, :legs, :tail]) else return noun
  "{adjective} {noun}"
}

fn styles_of(design: Design) -> List<Style> { Part.all.map(part => design.piece(part).style) }

fn first_word(design: Design, parts: [Part]) -> Str? {
  parts.map(part => design.piece(part).style.word).first_where(word => not word.is_empty())
}

// A random creature. It has just two colors, and often no horns or wings, so that it isn't a mess.
pub fn surprise(seed: u64) -> Design {
  var rng = random.new(seed)
  var colors: List<Color> = Color.all.filter(color => color is not :brown | :black | :white)
  rng.shuffle(edit colors)

  var pieces = List<Piece>()
  for part in Part.all {
    styles = part.styles()
    is_extra = part is :horns | :wings
    style = if is_extra and rng.below(3) == 0 { styles[0] } else { styles[rng.below(styles.size)] }
    low = (style.shortest + style.usual) / 2
    length = low + rng.below((style.usual + style.longest) / 2 - low + 1)
    is_accent = is_extra or (part is :ears | :tail and rng.below(2) == 0)
    pieces.push(Piece { style, length, color: colors[Int(is_accent)] })
  }

  Design(colors[0], changes: pieces)
}

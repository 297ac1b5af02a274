// The catalog of body parts, and the styles that each comes in.

pub table Part | label: Str {
  face         | "Face"
  ears         | "Ears"
  horns        | "Horns"
  neck         | "Neck"
  body         | "Body"
  legs         | "Legs"
  wings        | "Wings"
  tail         | "Tail"
}

// The lengths are those of the style's main bubble. A style whose lengths are 0 has no bubbles.
// `word` is what it lends to the creature's name.
pub table Style   | part: Part | label: Str    | shortest: Int | usual: Int | longest: Int | word: Str {
  snout           | :face      | "Snout"       | 7             | 10         | 22           | "pup"
  button_nose     | :face      | "Button nose" | 7             | 8          | 18           | "doodle"
  jaws            | :face      | "Jaws"        | 7             | 11         | 22           | "saurus"
  bill            | :face      | "Bill"        | 16            | 20         | 34           | "duck"
  trunk           | :face      | "Trunk"       | 16            | 26         | 48           | "phant"

  no_ears         | :ears      | "None"        | 0             | 0          | 0            | ""
  perky_ears      | :ears      | "Perky"       | 6             | 10         | 24           | "Perki"
  floppy_ears     | :ears      | "Floppy"      | 18            | 24         | 42           | "Floppa"
  round_ears      | :ears      | "Round"       | 5             | 6          | 9            | "Teddy"
  bunny_ears      | :ears      | "Bunny"       | 22            | 32         | 52           | "Hoppa"
  jumbo_ears      | :ears      | "Jumbo"       | 26            | 36         | 56           | "Jumbo"

  no_horns        | :horns     | "None"        | 0             | 0          | 0            | ""
  unicorn_horn    | :horns     | "Unicorn"     | 8             | 15         | 30           | "Uni"
  antlers         | :horns     | "Antlers"     | 7             | 10         | 16           | "Moosa"
  feelers         | :horns     | "Feelers"     | 6             | 9          | 22           | "Buzza"
  crest           | :horns     | "Crest"       | 16            | 20         | 34           | "Cocka"

  straight_neck   | :neck      | "Straight"    | 6             | 9          | 45           | ""
  swan_neck       | :neck      | "Swan"        | 18            | 28         | 48           | "Graceful"
  beaded_neck     | :neck      | "Beaded"      | 4             | 5          | 9            | "Pearly"
  ruff            | :neck      | "Ruff"        | 8             | 11         | 36           | "Ruffled"
  sturdy_neck     | :neck      | "Sturdy"      | 7             | 11         | 36           | "Burly"

  slim_body       | :body      | "Slim"        | 9             | 16         | 45           | ""
  plump_body      | :body      | "Plump"       | 10            | 16         | 32           | "Portly"
  beaded_body     | :body      | "Beaded"      | 4             | 5          | 9            | "Wiggly"
  humped_body     | :body      | "Humped"      | 14            | 18         | 32           | "Humpbacked"
  spiky_body      | :body      | "Spiky"       | 6             | 8          | 14           | "Spiny"

  no_legs         | :legs      | "None"        | 0             | 0          | 0            | "Floating"
  classic_legs    | :legs      | "Classic"     | 6             | 11         | 36           | ""
  paws            | :legs      | "Paws"        | 7             | 10         | 30           | "Padding"
  stilts          | :legs      | "Stilts"      | 9             | 20         | 40           | "Lanky"
  bird_legs       | :legs      | "Bird"        | 9             | 20         | 40           | "Wading"
  flippers        | :legs      | "Flippers"    | 16            | 20         | 32           | "Paddling"

  no_wings        | :wings     | "None"        | 0             | 0          | 0            | ""
  loop_wings      | :wings     | "Loops"       | 28            | 48         | 70           | "Flappa"
  butterfly_wings | :wings     | "Butterfly"   | 34            | 54         | 70           | "Flutter"
  dragon_wings    | :wings     | "Dragon"      | 14            | 22         | 34           | "Draco"
  feathered_wings | :wings     | "Feathered"   | 34            | 54         | 70           | "Pega"

  no_tail         | :tail      | "None"        | 0             | 0          | 0            | ""
  perky_tail      | :tail      | "Perky"       | 5             | 10         | 32           | ""
  pompom_tail     | :tail      | "Pom-pom"     | 5             | 8          | 20           | "Fancy"
  curly_tail      | :tail      | "Curly"       | 24            | 34         | 60           | "Curly"
  fan_tail        | :tail      | "Fan"         | 20            | 28         | 50           | "Fantailed"
  fin_tail        | :tail      | "Fin"         | 16            | 22         | 38           | "Splashy"
}

claim every style: Style { style.shortest <= style.usual <= style.longest }

pub fn Style.is_absent(self) -> Bool { @longest == 0 }

pub fn Part.styles(self) -> List<Style> { Style.all.filter(style => style.part == self) }

// The bubbles, creatures and plans that the tests share.
import random
import ./anatomy
import ./color { Color }
import ./design { Design, Piece }
import ./network { Bubble, Remedy, Stock, TwinChoice, Twist }
import ./parts { Part, Style }
import ./plan { Plan }
import ./planner { plan_for }
import ./zoo

// Each has its own name, so that no two match.
pub fn red(from: Twist, to: Twist, length: Int = 10) -> Bubble {
  Bubble { from, to, length, color: :red, name: "{from} to {to}" }
}

pub fn plan_of(design: Design, stock: Stock = Stock {}, remedy: Remedy = :double_a_bubble) -> Plan {
  plan_for(anatomy.build(design).bubbles, stock, remedy)
}

// The plan for a red dog that has these pieces.
pub fn plan_with(changes: [Piece]) -> Plan { plan_of(Design(:red, changes: changes)) }

// Any style and length for each part, in up to three colors. A generated list of pieces tends to
// give a dog in many colors, which is easy to plan, but this has long stretches of one color.
pub fn drawn_design(seed: u64) -> Design {
  var rng = random.new(seed), pieces = List<Piece>()
  colors = 1 + rng.below(3)
  for part in Part.all {
    styles = part.styles()
    style = styles[rng.below(styles.size)]
    length = style.shortest + rng.below(style.longest - style.shortest + 1)
    pieces.push(Piece { style, length, color: Color.all[rng.below(colors)] })
  }

  Design(:red, changes: pieces)
}

// The same creature, with any choice for each set, and some parts on their own balloons.
pub fn drawn_with_choices(seed: u64) -> Design {
  var rng = random.new(seed ^ 1), design = drawn_design(seed)
  for part in Part.all {
    design = design.with_own_balloon(part, rng.below(5) == 0)
    for set in anatomy.doublable_sets(design.piece(part).style) {
      design = design.with_twin_choice(part, set, TwinChoice.all[rng.below(3)])
    }
  }

  design
}

pub fn always_doubled(design: Design) -> Design {
  var doubled = design
  for part in Part.all {
    for set in anatomy.doublable_sets(design.piece(part).style) {
      doubled = doubled.with_twin_choice(part, set, :always)
    }
  }

  doubled
}

pub fn drawn_stock(seed: u64) -> Stock {
  var rng = random.new(~seed)
  Stock { length: 90 + rng.below(71), twist_allowance: 1 + rng.below(5) }
}

pub fn ready_made(name: Str) -> Design {
  (zoo.animals.first_where(it => it.name == name) else panic("no such animal")).design
}

pub const dog_code = "snout-10-pink.perky_ears-10-pink.no_horns-0-pink.straight_neck-9-pink."
  + "slim_body-16-pink.classic_legs-11-pink.no_wings-0-pink.perky_tail-10-pink"

pub fn busiest() -> Design {
  styles: List<Style> = [
    :jaws, :jumbo_ears, :antlers, :ruff, :spiky_body, :paws, :feathered_wings, :fan_tail,
  ]
  Design(:red, changes: styles.map(style => Piece { style, length: style.longest, color: :red }))
}

pub const stingiest_stock = Stock { length: 90, twist_allowance: 5 }

pub type Degrees = Int where 0 <= it < 360

// A creature is a network whose twists and bubbles have places in space. Its methods are the basic
// twists, from which anatomy.stet builds each body part.
import math { tau }
import ./color { Color }
import ./curves { Line }
import ./design { Design, Piece }
import ./network { Bubble, Twist }
import ./parts { Part }
import ./vector { Vector, back, leftward }

// Half the thickness of an inflated balloon, in centimeters.
pub const radius = 2.1

pub type Creature {
  pub readonly twists: List<Vector>,
  pub readonly bubbles: List<Bubble> = [],
  // Where each bubble lies, from its `from` twist to its `to` twist.
  pub readonly lines: List<Line> = [],
}
  claim @lines.size == @bubbles.size

// Every creature grows from the twist at the back of its head. Its first bubble has the eyes.
pub const head: Twist = 0
pub const face_bubble = 0

pub fn Creature.new() -> Creature { Creature { twists: [Vector {}] } }

// What the next bubble is to be. It's as long as the piece's main bubble, unless it's `sized`.
pub data Cut { part: Part, color: Color, name: Text, length: Int }

pub fn cut(piece: Piece, name: Str) -> Cut {
  Cut { part: piece.style.part, color: piece.color, name, length: piece.length }
}

pub fn Cut.sized(self, length: Int) -> Cut { Cut { ..self, length } }

fn Creature.add(edit self, cut: Cut, from: Twist, to: Twist, take line: Line) {
  @bubbles.push(Bubble {
    from,
    to,
    length: cut.length,
    color: cut.color,
    part: cut.part,
    name: cut.name,
  })

  @lines.push(line)
}

fn Creature.new_twist(edit self, at: Vector) -> Twist {
  @twists.push(at)
  @twists.size - 1
}

// Adds a bubble that follows a line from a twist, and returns the new twist at its far end.
pub fn Creature.along(edit self, cut: Cut, from: Twist, line: Line) -> ignorable Twist {
  to = @new_twist(line[line.size - 1])
  @add(cut, from, to, line)
  to
}

// Adds one bubble, which turns by `bend` radians along its length.
pub fn Creature.single(
  edit self,
  cut: Cut,
  from: Twist,
  direction: Vector,
  bend: F64 = 0.0,
) -> ignorable Twist {
  @along(cut, from, curves.winding(@twists[from], direction, F64(cut.length), t => bend * t))
}

// Adds bubbles that lie side by side, locked together at both ends.
pub fn Creature.bundle(edit self, cuts: [Cut], from: Twist, direction: Vector) -> ignorable Twist {
  line = curves.winding(@twists[from], direction, F64(cuts[0].length), _ => 0.0)
  to = @new_twist(line[line.size - 1])
  spacing = radius * (if cuts.size > 2 { 1.2 } else { 1.0 })
  first_side = if cuts.size > 2 { direction.cross(leftward) } else { leftward }
  for i, cut in cuts {
    angle = tau * F64(i) / F64(cuts.size)
    side = first_side * angle.cos() + direction.cross(first_side) * angle.sin()
    @add(cut, from, to, curves.nudged(line, side * spacing))
  }

  to
}

// Adds a bubble between two twists that are already there.
pub fn Creature.bridge(edit self, cut: Cut, from: Twist, to: Twist, side: Vector) {
  @add(cut, from, to, curves.arch(@twists[from], @twists[to], side, F64(cut.length)))
}

pub fn Creature.petal(
  edit self,
  cut: Cut,
  at: Twist,
  direction: Vector,
  across: Vector = back,
  fullness: F64 = 0.36,
) {
  line =
    curves.petal(@twists[at], direction, across.square_to(direction), fullness, F64(cut.length))
  @add(cut, at, at, line)
}

pub fn Creature.pinch(edit self, cut: Cut, at: Twist, direction: Vector, across: Vector = back) {
  @add(
    cut,
    at,
    at,
    curves.bean(@twists[at], direction, across.square_to(direction), F64(cut.length)),
  )
}

// Tells each bubble what she has chosen for its set and its part.
pub fn Creature.follow_choices(edit self, design: Design) {
  claim every bubble in @bubbles { follows_choices(bubble, design) }

  for edit bubble in @bubbles {
    bubble.twin_choice = design.twin_choice(bubble.part, bubble.set_name())
    bubble.owner = if design.piece(bubble.part).has_own_balloon { bubble.part } else { none }
  }
}

pub spec fn follows_choices(bubble: Bubble, design: Design) -> Bool {
  bubble.twin_choice == design.twin_choice(bubble.part, bubble.set_name())
    and bubble.owner
      == if design.piece(bubble.part).has_own_balloon { some(bubble.part) } else { none }
}

pub fn Creature.distance(self, one: Twist, other: Twist) -> F64 {
  (@twists[one] - @twists[other]).length()
}

// A scene lists what a picture shows, flat and in order from back to front.
import math
import ./camera { Camera, Frame, Point }
import ./color { Color }
import ./creature { face_bubble }
import ./curves
import ./design { Design, usual }
import ./parts { Part, Style }
import ./sculpture { Sculpture, Tube }
import ./vector { Vector, toward }

pub data Scene {
  frame: Frame,
  sausages: List<Sausage>,
  shadows: List<Shadow> = [],
  labels: List<Label> = [],
  trails: List<Trail> = [],
}

// One bubble, as it's seen. `bubble` is its index in the plan.
pub data Sausage {
  bubble: Int,
  part: Part,
  color: Color,
  spine: List<Point>,
  radius: F64,
  from: Point,
  to: Point,
  eyes: List<Eye> = [],
  finish: Finish = :glossy,
}

// In a diagram, the new bubble is featured, earlier ones are faded, and later ones are ghosts.
pub type Finish = glossy | featured | faded | ghost

pub fn Sausage.reversed(take self) -> Sausage {
  Sausage { ..self, spine: @spine.reversed(), from: @to, to: @from }
}

// A label is a pill whose height is twice its `size`.
pub data Label { kind: LabelKind, text: Text, at: Point, points_to: Point, size: F64 }
pub type LabelKind = length | twist | lock | number

pub fn Label.half_width(self) -> F64 {
  @size * (0.7 + 0.31 * F64(@text.size) + (if @kind == :lock { 0.6 } else { 0.0 }))
}

pub fn Label.overlaps(self, other: Label) -> Bool {
  round_ends = @size + other.size
  straight = @half_width() + other.half_width() - round_ends
  apart = @at - other.at
  Point { x: max(0.0, apart.x.abs() - straight), y: apart.y }.length() < round_ends
}

pub fn Label.kept_within(self, frame: Frame) -> Label {
  (across, down) = (@half_width() + 4.0, @size + 4.0)
  at = Point {
    x: @at.x.clamp(across, frame.width - across),
    y: @at.y.clamp(down, frame.height - down),
  }

  Label { ..self, at }
}

// An eye is a disk on the side of the face, so it's seen `squashed` along the angle `facing`.
pub data Eye { center: Point, radius: F64, facing: F64, squashed: F64 }

// The route of one balloon, from its first twist to its end. Its knot is drawn at that twist, or
// nearby if there's no room there.
pub data Trail { color: Color, points: List<Point>, knot: Point }

pub const knot_radius = 17.0

pub data Shadow { spots: List<Point>, radius: F64, blur: F64, strength: F64 }

pub fn portrait(sculpture: Sculpture, frame: Frame, turn: F64) -> Scene {
  // It shows each of the plan's bubbles once, and nothing else.
  claim result.sausages.size == sculpture.plan.bubbles.size
  claim every index in 0..sculpture.plan.bubbles.size {
    result.sausages.count(sausage => sausage.bubble == index) == 1
  }

  // Whatever it shows is made by exactly one step, and has that step's color.
  spec steps = sculpture.plan.steps()
  claim every sausage in result.sausages { steps.count(step => step.bubble == sausage.bubble) == 1 }
  claim every sausage in result.sausages {
    every step in steps {
      if step.bubble == sausage.bubble { sausage.color == step.color }
    }
  }

  // None of it is faded or a ghost, which would hide its color.
  claim every sausage in result.sausages { sausage.finish == :glossy }

  // The portrait doesn't zoom in when the creature turns its narrow side to the front.
  widest = Camera(camera.usual_turn).framing(sculpture.tubes, frame, frame.height / 36.0)
  lens = Camera(turn).framing(sculpture.tubes, frame, widest.scale)
  Scene {
    frame,
    sausages: sausages_of(sculpture.tubes, lens),
    shadows: shadows_of(sculpture.tubes, lens),
  }
}

// The part that's in front at a point, if any is there.
pub fn Scene.part_at(self, point: Point) -> Part? {
  for sausage in reverse @sausages {
    if sausage.spine.any(center => (center - point).length() <= sausage.radius) {
      return sausage.part
    }
  }

  none
}

// Shows a style on the ghost of a plain dog.
pub fn sample(style: Style, color: Color, frame: Frame) -> Scene {
  dog = Design(color, changes: [usual(:no_ears, color), usual(style, color)])
  tubes = Sculpture(dog, remedy: :add_a_balloon).tubes
  featured = if style.is_absent() { tubes } else { tubes.filter(tube => tube.part == style.part) }
  lens = Camera(camera.usual_turn).framing(featured, frame, frame.height / 19.0)
  var sausages = sausages_of(tubes, lens)
  for edit sausage in sausages {
    if sausage.part != style.part { sausage.finish = :ghost }
  }

  Scene { frame, sausages }
}

pub fn sausages_of(tubes: [Tube], lens: Camera) -> List<Sausage> {
  // Each tube is drawn exactly once.
  claim every index in 0..tubes.size { result.count(sausage => sausage.bubble == index) == 1 }
  claim result.size == tubes.size
  claim every sausage in result {
    is_painted_like(sausage, tubes) and sausage.finish == :glossy
  }

  var sausages = List<Sausage>()
  for index, tube in tubes { sausages.push(flattened(index, tube, lens)) }

  depths = tubes.map(tube => depth_of(tube, lens))
  sausages.sort_by(sausage => depths[sausage.bubble].ordered_bits())
  sausages
}

pub spec fn is_painted_like(sausage: Sausage, tubes: [Tube]) -> Bool {
  tube = tubes.get(sausage.bubble) else return false
  sausage.color == tube.color and sausage.part == tube.part
}

// Height counts for little, or a tall horn would be painted over the face that it stands behind.
fn depth_of(tube: Tube, lens: Camera) -> F64 {
  total = math.sum_of(tube.spine, place => lens.depth(Vector { ..place, y: place.y * 0.1 }))
  total / F64(tube.spine.size)
}

fn flattened(bubble: Int, tube: Tube, lens: Camera) -> Sausage {
  claim result.bubble == bubble and result.finish == :glossy
  claim result.color == tube.color and result.part == tube.part

  Sausage {
    bubble,
    part: tube.part,
    color: tube.color,
    spine: tube.spine.map(place => lens.project(place)),
    radius: tube.radius * lens.scale,
    from: lens.project(tube.from),
    to: lens.project(tube.to),
    eyes: if bubble == face_bubble { eyes_on(tube, lens) } else { [] },
  }
}

fn eyes_on(face: Tube, lens: Camera) -> List<Eye> {
  brow = curves.point_along(face.spine, 2.0)
  [1.0, -1.0].filter_map(side => {
    outward = toward(-0.1, 0.42, side)
    if lens.depth(outward) < 0.3 { return none }
    center = lens.project(brow + outward * (face.radius * 0.86))
    away = center - lens.project(brow)
    some(Eye {
      center,
      radius: 1.08 * lens.scale,
      facing: away.y.atan2(away.x),
      squashed: lens.depth(outward),
    })
  })
}

// The whole creature casts a faint shadow, and whatever is near the floor casts a darker one.
fn shadows_of(tubes: [Tube], lens: Camera) -> List<Shadow> {
  places = tubes.flat_map(tube => tube.spine)
  floor = (places.map(place => place.y).min() else 0.0) - creature.radius
  [(F64.max_value(), 3.6, 0.2), (4.0, 1.3, 0.34)].map(((reach, blur, strength)) => {
    near = places.filter(place => place.y - floor < reach)
    Shadow {
      spots: near.map(place => lens.project(Vector { ..place, y: floor })),
      radius: creature.radius * 1.4 * lens.scale,
      blur: blur * lens.scale,
      strength,
    }
  })
}

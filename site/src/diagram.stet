// Pictures that explain a plan.
import ./camera { Camera, Frame, Point }
import ./guide { Instruction }
import ./plan { Step }
import ./scene { Finish, Label, LabelKind, Sausage, Scene, Trail, knot_radius }
import ./sculpture { Sculpture }

// Places that are this many radians apart round a spiral are spread evenly.
const golden_angle = 2.4

// Draws each balloon's route through the portrait, and numbers every bubble with its step.
pub fn of_routes(model: Sculpture, take portrait: Scene) -> Scene {
  // It has the portrait's own bubbles in their colors.
  claim result.sausages.map(it => (it.bubble, it.color))
    == (old portrait).sausages.map(it => (it.bubble, it.color))

  for edit sausage in portrait.sausages { sausage.finish = :faded }

  by_bubble = portrait.sausages.sorted_by(sausage => sausage.bubble)
  for balloon in model.plan.balloons {
    var points = List<Point>()
    for step in balloon.steps {
      sausage = as_twisted(by_bubble[step.bubble], step, model)
      points.append([sausage.from] + sausage.spine + [sausage.to])
      size = sausage.radius.clamp(18.0, 24.0)
      at = clear_spot(sausage.spine, portrait.labels, size * 2.6)
      label = Label { kind: :number, text: "{portrait.labels.size + 1}", at, points_to: at, size }
      portrait.labels.push(moved_clear(label, portrait.labels))
    }

    portrait.trails.push(Trail { color: balloon.color, knot: points[0], points })
  }

  spread_knots(edit portrait.trails, portrait.labels)
  portrait
}

// Moves each knot clear of the numbers and the other knots, as if it were a small round label.
fn spread_knots(edit trails: List<Trail>, labels: [Label]) {
  var taken: List<Label> = labels
  for edit trail in trails {
    disk = Label {
      kind: :number,
      text: "o",
      at: trail.knot,
      points_to: trail.knot,
      size: knot_radius,
    }

    moved = moved_clear(disk, taken)
    trail.knot = moved.at
    taken.push(moved)
  }
}

// The point that's nearest the middle of a spine, among those that have the most room for a label.
fn clear_spot(spine: [Point], labels: [Label], room_needed: F64) -> Point {
  var best = spine[0], most_room = -1.0
  for i in List.filled_by(spine.size, i => i).sorted_by(i => (i - spine.size / 2).abs()) {
    nearest = labels.map(label => (label.at - spine[i]).length()).min() else room_needed
    room = min(nearest, room_needed)
    if room > most_room { (best, most_room) = (spine[i], room) }
  }

  best
}

// A label that has no room on its own bubble spirals outward until it covers no other.
fn moved_clear(label: Label, others: [Label]) -> Label {
  var moved = label, tries = 0.0
  while others.any(other => moved.overlaps(other)) {
    tries += 1.0
    (angle, reach) = (tries * golden_angle, tries.sqrt() * label.size * 0.3)
    moved.at = label.at + Point { x: angle.cos(), y: angle.sin() } * reach
  }

  moved
}

// Turns a bubble to run from its step's start to its end.
fn as_twisted(take sausage: Sausage, step: Step, model: Sculpture) -> Sausage {
  if model.plan.bubbles[step.bubble].from == step.start { sausage } else { sausage.reversed() }
}

// Shows the new bubble among the old ones, with its length and its twists.
pub fn of_step(model: Sculpture, instruction: Instruction, frame: Frame) -> Scene {
  // It has each bubble once, in its own color, and features just the one that the step makes.
  claim every index in 0..model.tubes.size {
    result.sausages.count(sausage => sausage.bubble == index) == 1
  }

  claim every sausage in result.sausages { scene.is_painted_like(sausage, model.tubes) }
  claim every sausage in result.sausages {
    (sausage.finish == :featured) == (sausage.bubble == instruction.step.bubble)
  }

  // Its labels say what the step's words do.
  claim result.labels.map(label => (label.kind, label.text)) == captions(instruction)

  index = instruction.step.bubble
  made = model.plan.steps()[..instruction.number].map(step => step.bubble)
  var sausages = scene.sausages_of(model.tubes, lens_for(model, index, frame))
  for edit sausage in sausages {
    sausage.finish = finish_of(sausage.bubble, index, made)
    sausage.eyes = []
  }

  // The new bubble goes in front, even if it's on the creature's far side.
  sausages.sort_by(sausage => sausage.bubble == index)
  edit newest = sausages[sausages.size - 1]
  newest = as_twisted(newest, instruction.step, model)
  labels = labels_for(newest, instruction, frame)
  Scene { frame, sausages, labels }
}

// The length, the start unless it's a loop, and the end, which has a padlock if it's to be locked.
spec fn captions(instruction: Instruction) -> [(LabelKind, Text)] {
  length: (LabelKind, Text) = (:length, "{instruction.step.length} cm")
  start: (LabelKind, Text) = (:twist, instruction.start)
  end: (LabelKind, Text) = (if instruction.is_locked { :lock } else { :twist }, instruction.end)
  if instruction.start == instruction.end { [length, end] } else { [length, start, end] }
}

// The same picture, with its new bubble a fraction of the way from its start to its end.
pub fn partly_grown(take picture: Scene, fraction: F64) -> Scene {
  // It still features the same bubble, in the same color and with the same labels.
  claim result.sausages.map(it => (it.bubble, it.color, it.finish))
    == (old picture).sausages.map(it => (it.bubble, it.color, it.finish))
  claim result.labels.map(it => (it.kind, it.text))
    == (old picture).labels.map(it => (it.kind, it.text))

  eased = 1.0 - (1.0 - fraction) * (1.0 - fraction)
  for edit sausage in picture.sausages {
    if sausage.finish != :featured { continue }
    sausage.spine.truncate((F64(sausage.spine.size) * eased).to_int_clamped(2, 1000))
    sausage.radius *= min(1.0, 0.3 + 1.5 * eased)
  }

  picture
}

fn finish_of(bubble: Int, newest: Int, made: [Int]) -> Finish {
  if bubble == newest { :featured } else if made.has(bubble) { :faded } else { :ghost }
}

// Shows the whole creature if it's small, and otherwise the region round the bubble.
fn lens_for(model: Sculpture, index: Int, frame: Frame) -> Camera {
  plain = Camera(camera.usual_turn)
  roomy = Frame { ..frame, margin: frame.height * 0.24 }
  whole = plain.framing(model.tubes, frame, frame.height / 30.0)
  close = plain.framing([model.tubes[index]], roomy, max(whole.scale, frame.height / 46.0))
  whole.zoomed(close.scale, frame).panned_to(model.tubes[index], roomy)
}

// The length goes on the outside of the bubble's curve, and the twists' letters on the inside.
fn labels_for(sausage: Sausage, instruction: Instruction, frame: Frame) -> List<Label> {
  size = min(frame.height * 0.062, 40.0)
  middle = sausage.spine[sausage.spine.size / 2]
  along = (sausage.to - sausage.from).unit()
  outward = outside_of(sausage)
  tag_gap = Point { x: outward.x * 2.5, y: outward.y * 1.35 } * size + outward * sausage.radius
  letter_gap = outward * -(sausage.radius + size * 1.2)

  // The letters of a very short bubble move apart to make room for each other.
  spread = along * max(size * 0.6, size * 1.7 - (sausage.to - sausage.from).length() / 2.0)

  var labels: List<Label> = [
    Label {
      kind: :length,
      text: "{instruction.step.length} cm",
      at: middle + tag_gap,
      points_to: middle,
      size,
    },
  ]
  if instruction.start != instruction.end {
    at = sausage.from + letter_gap - spread
    labels.push(Label { kind: :twist, text: instruction.start, at, points_to: sausage.from, size })
  }

  labels.push(Label {
    kind: if instruction.is_locked { :lock } else { :twist },
    text: instruction.end,
    at: sausage.to + letter_gap + spread,
    points_to: sausage.to,
    size,
  })

  labels.map(label => label.kept_within(frame))
}

fn outside_of(sausage: Sausage) -> Point {
  bulge = sausage.spine[sausage.spine.size / 2] - (sausage.from + sausage.to) / 2.0
  chord = sausage.to - sausage.from
  if chord.length() < 1.0 { return bulge.unit() }

  normal = Point { x: chord.y, y: -chord.x }.unit()
  lean = if bulge.length() > sausage.radius * 1.2 { bulge } else { Point { x: 0.3, y: -1.0 } }
  if normal.dot(lean) >= 0.0 { normal } else { normal * -1.0 }
}

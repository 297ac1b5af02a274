// Builds a design's creature, from nose to tail. The route search tries bubbles in this order,
// which is also the order that a twister would expect.
import ./creature { Creature, cut, follows_choices, head }
import ./curves
import ./design { Design, Piece, usual }
import ./network { Twist, is_single }
import ./parts { Style }
import ./vector { back, forward, leftward, toward, up }

const sides: List<(Text, F64)> = [("left", 1.0), ("right", -1.0)]

pub fn build(design: Design) -> Creature {
  // Each bubble has her choices for its own set and part.
  claim every bubble in result.bubbles { follows_choices(bubble, design) }

  var creature = Creature()
  add_face(edit creature, design.piece(:face))
  add_ears(edit creature, design.piece(:ears))
  add_horns(edit creature, design.piece(:horns))
  shoulder = add_neck(edit creature, design.piece(:neck))
  add_legs(edit creature, design.piece(:legs), shoulder, :front)
  add_wings(edit creature, design.piece(:wings), shoulder)
  hip = add_body(edit creature, design.piece(:body), shoulder)
  add_legs(edit creature, design.piece(:legs), hip, :back)
  add_tail(edit creature, design.piece(:tail), hip)
  creature.follow_choices(design)
  creature
}

// The names of a style's sets of matching bubbles, apart from loops and bundles.
pub fn doublable_sets(style: Style) -> List<Text> {
  bubbles = build(Design(:red, changes: [usual(style, :red)])).bubbles
  var names = List<Text>()
  for index, bubble in bubbles {
    if bubble.part != style.part or not is_single(bubbles, index) { continue }
    if not names.has(bubble.set_name()) { names.push(bubble.set_name()) }
  }

  names
}

fn add_face(edit creature: Creature, face: Piece) {
  ahead = toward(-1.0, -0.08)
  if face.style is :snout | :button_nose {
    tip = creature.single(cut(face, "snout"), head, ahead)
    if face.style == :button_nose { creature.single(cut(face, "nose").sized(4), tip, ahead) }
    return
  }

  mouth = creature.single(cut(face, "head").sized(7), head, ahead)
  match face.style {
    :jaws => {
      creature.single(cut(face, "upper jaw"), mouth, toward(-1.0, 0.3), bend: 0.2)
      creature.single(cut(face, "lower jaw"), mouth, toward(-1.0, -0.85), bend: -0.3)
    }
    :bill => creature.petal(
      cut(face, "bill"),
      mouth,
      toward(-1.0, -0.35),
      across: leftward,
      fullness: 0.28,
    )
    else => {
      line = curves.winding(
        creature.twists[mouth],
        toward(-1.0, -0.6),
        F64(face.length),
        t => 3.9 * t - 6.6 * t * t,
      )
      creature.along(cut(face, "trunk"), mouth, line)
    }
  }
}

fn add_ears(edit creature: Creature, ears: Piece) {
  if ears.style == :perky_ears {
    creature.bundle([cut(ears, "left ear"), cut(ears, "right ear")], head, toward(0.42, 1.0))
    return
  }

  for (side, z) in sides {
    ear = cut(ears, "{side} ear")
    match ears.style {
      :floppy_ears => creature.petal(ear, head, toward(0.3, -0.8, 0.75 * z), fullness: 0.28)
      :round_ears => creature.pinch(ear, head, toward(0.2, 1.0, 0.85 * z), across: leftward)
      :bunny_ears =>
        creature.petal(ear, head, toward(0.45 + 0.2 * z, 1.0, 0.35 * z), fullness: 0.19)
      :jumbo_ears => creature.petal(ear, head, toward(0.12, 0.3, z), across: up, fullness: 0.52)
      else => {}
    }
  }
}

fn add_horns(edit creature: Creature, horns: Piece) {
  match horns.style {
    :unicorn_horn => creature.single(cut(horns, "horn"), head, toward(-0.5, 1.0))
    :crest => creature.petal(cut(horns, "crest"), head, toward(-0.25, 1.0), fullness: 0.3)
    :antlers => for (side, z) in sides {
      fork =
        creature.single(cut(horns, "{side} antler"), head, toward(0.2 * z - 0.1, 1.0, 0.75 * z))
      creature.single(cut(horns, "{side} inner tine"), fork, toward(-0.1, 1.0, -0.1 * z))
      creature.single(cut(horns, "{side} outer tine"), fork, toward(0.45 * z, 0.45, z))
    }
    :feelers => for (side, z) in sides {
      tip = creature.single(
        cut(horns, "{side} feeler"),
        head,
        toward(-0.15, 1.0, 0.5 * z),
        bend: 0.3,
      )
      creature.single(cut(horns, "{side} knob").sized(4), tip, toward(-0.5, 1.0, 0.5 * z))
    }
    else => {}
  }
}

// Returns the twist at the shoulders.
fn add_neck(edit creature: Creature, neck: Piece) -> Twist {
  slope = toward(0.32, -1.0)
  match neck.style {
    :swan_neck => {
      line = curves.winding(
        creature.twists[head],
        toward(1.0, -0.5),
        F64(neck.length),
        t => -6.6 * t + 6.6 * t * t,
      )
      creature.along(cut(neck, "neck"), head, line)
    }
    :beaded_neck => {
      var end = head
      for _ in 0..4 { end = creature.single(cut(neck, "neck bead"), end, slope) }
      end
    }
    :ruff => {
      throat = creature.single(cut(neck, "throat").sized(6), head, slope)
      for (_, z) in sides {
        creature.pinch(cut(neck, "ruffle").sized(6), throat, toward(-0.9, -0.3, z))
        creature.pinch(cut(neck, "ruffle").sized(6), throat, toward(0.9, 0.3, z))
      }

      creature.single(cut(neck, "neck"), throat, slope)
    }
    :sturdy_neck => creature.bundle([cut(neck, "left neck"), cut(neck, "right neck")], head, slope)
    else => creature.single(cut(neck, "neck"), head, slope)
  }
}

// Returns the twist at the hips.
fn add_body(edit creature: Creature, body: Piece, shoulder: Twist) -> Twist {
  var end = shoulder
  match body.style {
    :plump_body => {
      cuts = [cut(body, "back"), cut(body, "flank"), cut(body, "flank")]
      end = creature.bundle(cuts, shoulder, back)
    }
    :beaded_body => for slope in [0.3, 0.15, 0.0, -0.15, -0.3] {
      end = creature.single(cut(body, "body bead"), end, toward(1.0, slope))
    }
    :humped_body => {
      end = creature.single(cut(body, "belly"), shoulder, back)
      creature.bridge(cut(body, "hump").sized(body.length * 3 / 2), shoulder, end, up)
    }
    :spiky_body => for slope in [0.2, 0.0, -0.2] {
      if end != shoulder {
        creature.single(cut(body, "spike").sized(7), end, toward(0.15, 1.0))
      }

      end = creature.single(cut(body, "body"), end, toward(1.0, slope))
    }
    else => end = creature.single(cut(body, "body"), shoulder, back)
  }

  end
}

table End | lean: F64 {
  front   | -1.0
  back    | 1.0
}

fn add_legs(edit creature: Creature, legs: Piece, at: Twist, end: End) {
  match legs.style {
    :classic_legs | :paws => {
      cuts = sides.map(((side, _)) => cut(legs, "{end.name} {side} leg"))
      foot = creature.bundle(cuts, at, toward(0.34 * end.lean, -1.0))
      for (side, z) in sides {
        paw = cut(legs, "{end.name} {side} paw").sized(6)
        if legs.style == :paws { creature.pinch(paw, foot, toward(-0.3, -0.6, z)) }
      }
    }
    :stilts => for (side, z) in sides {
      creature.single(
        cut(legs, "{end.name} {side} leg"),
        at,
        toward(0.2 * end.lean, -1.0, 0.32 * z),
      )
    }
    :bird_legs if end == :back => for (side, z) in sides {
      ankle = creature.single(cut(legs, "{side} leg"), at, toward(-0.3 + 0.14 * z, -1.0, 0.16 * z))
      creature.single(cut(legs, "{side} foot").sized(7), ankle, forward)
    }
    :flippers => for (side, z) in sides {
      creature.petal(
        cut(legs, "{end.name} {side} flipper"),
        at,
        toward(0.3 * end.lean, -0.8, z),
        fullness: 0.28,
      )
    }
    else => {}
  }
}

fn add_wings(edit creature: Creature, wings: Piece, at: Twist) {
  for (side, z) in sides {
    match wings.style {
      :loop_wings => creature.petal(
        cut(wings, "{side} wing"),
        at,
        toward(0.6 + 0.12 * z, 1.0, 0.45 * z),
        across: up,
      )
      :butterfly_wings => {
        lower = cut(wings, "{side} lower wing").sized(wings.length * 6 / 10)
        creature.petal(
          cut(wings, "{side} upper wing"),
          at,
          toward(0.32, 1.0, 0.42 * z),
          fullness: 0.34,
        )
        creature.petal(lower, at, toward(1.0, 0.5, 0.5 * z), across: up, fullness: 0.32)
      }
      :feathered_wings => for i, rise in [2.4, 1.1, 0.55] {
        feather = cut(wings, "{side} feather").sized(wings.length * (10 - 2 * i) / 10)
        creature.petal(
          feather,
          at,
          toward(0.9, rise, (0.3 + 0.3 * rise) * z),
          across: up,
          fullness: 0.15,
        )
      }
      :dragon_wings => {
        wrist = creature.single(cut(wings, "{side} wing arm"), at, toward(0.3, 1.0, 0.36 * z))
        tip = creature.single(
          cut(wings, "{side} wing top"),
          wrist,
          toward(1.0, 0.35, 0.3 * z),
          bend: -0.9,
        )
        span = (creature.distance(tip, at) * 1.02).ceil().to_int_clamped()
        creature.bridge(cut(wings, "{side} wing edge").sized(span), tip, at, toward(-0.5, 1.0))
      }
      else => {}
    }
  }
}

fn add_tail(edit creature: Creature, tail: Piece, hip: Twist) {
  match tail.style {
    :perky_tail => creature.single(cut(tail, "tail"), hip, toward(0.75, 0.8), bend: 0.4)
    :pompom_tail => {
      tip = creature.single(cut(tail, "tail"), hip, toward(0.6, 1.0))
      creature.single(cut(tail, "pom-pom").sized(5), tip, toward(0.6, 1.0))
    }
    :curly_tail => {
      line = curves.winding(
        creature.twists[hip],
        toward(1.0, -0.3, 0.1),
        F64(tail.length),
        t => 1.2 * t + 3.8 * t * t,
      )
      creature.along(cut(tail, "tail"), hip, line)
    }
    :fan_tail => for z in [1.0, 0.0, -1.0] {
      direction = toward(0.8 + 0.35 * z, 0.9 - 0.45 * z, 0.7 * z)
      creature.petal(cut(tail, "tail feather"), hip, direction, across: leftward, fullness: 0.26)
    }
    :fin_tail => for (name, y) in [("upper fin", 0.8), ("lower fin", -0.6)] {
      creature.petal(cut(tail, name), hip, toward(1.0, y), across: up, fullness: 0.28)
    }
    else => {}
  }
}

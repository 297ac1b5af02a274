// The finished animal in space, as its plan would make it. Every picture is drawn from this.
import ./anatomy
import ./color { Color }
import ./creature { Creature, follows_choices, radius }
import ./curves { Line }
import ./design { Design }
import ./network { Bubble, Remedy, Stock }
import ./parts { Part }
import ./plan { Plan }
import ./planner
import ./twins { can_be_doubled, twin_count }
import ./vector { Vector, leftward }

// An inflated bubble is everything within `radius` of its spine. It narrows to a twist at each end.
pub data Tube { part: Part, color: Color, spine: Line, radius: F64, from: Vector, to: Vector }

pub type Sculpture { pub readonly plan: Plan, pub readonly tubes: List<Tube> }
  // There's a tube for each of the plan's bubbles, twins included, and no other.
  claim @tubes.size == @plan.bubbles.size
  claim every i, tube in @tubes { tube.color == @plan.bubbles[i].color }

pub fn Sculpture.new(
  design: Design,
  stock: Stock = Stock {},
  remedy: Remedy = :double_a_bubble,
) -> Sculpture {
  claim result.plan.stock == stock

  // The plan is for this design's own bubbles, and has more only if doubling was asked for.
  spec designed = anatomy.build(design).bubbles
  claim designed.is_prefix_of(result.plan.bubbles)
  claim if remedy == :add_a_balloon {
    every extra in result.plan.bubbles[designed.size..] { extra.twin_choice == :always }
  }

  // It obeys the choices in the design.
  spec extras = result.plan.bubbles[designed.size..]
  claim every i, bubble in designed {
    match design.twin_choice(bubble.part, bubble.set_name()) {
      :never => twin_count(extras, i) == 0
      :always => twin_count(extras, i) == 1 or not can_be_doubled(designed, i)
      :auto => remedy == :double_a_bubble or twin_count(extras, i) == 0
    }
  }

  claim every balloon in result.plan.balloons {
    every one in balloon.steps {
      part = result.plan.bubbles[one.bubble].part
      not design.piece(part).has_own_balloon
        or every other in balloon.steps { result.plan.bubbles[other.bubble].part == part }
    }
  }

  creature = anatomy.build(design)
  plan = planner.plan_for(creature.bubbles, stock, remedy)
  prove every bubble in plan.bubbles { follows_choices(bubble, design) }
  prove every balloon in plan.balloons {
    every step in balloon.steps { step.owner == plan.bubbles[step.bubble].owner }
  }

  var tubes = List<Tube>()
  for index in 0..plan.bubbles.size { tubes.push(tube_for(creature, plan.bubbles, index)) }

  Sculpture { plan, tubes }
}

fn tube_for(creature: Creature, bubbles: [Bubble], index: Int) -> Tube {
  claim result.color == bubbles[index].color

  bubble = bubbles[index]
  designed = creature.lines[bubble.twin_of else index]
  line = if bubble.twin_of is not none {
    curves.nudged(designed, room_for_twin(designed) * -1.0)
  } else if bubbles.any(other => other.twin_of == index) {
    curves.nudged(designed, room_for_twin(designed))
  } else {
    designed
  }

  // A very short bubble is a small ball.
  length = F64(bubble.length)
  thickness = min(radius, length / 2.0 - 0.01)
  Tube {
    part: bubble.part,
    color: bubble.color,
    spine: curves.portion(line, thickness, length - thickness),
    radius: thickness,
    from: creature.twists[bubble.from],
    to: creature.twists[bubble.to],
  }
}

// How far a bubble moves over for its twin. Straight ones part so that both show from the side,
// which curly ones can't do without crossing.
fn room_for_twin(line: [Vector]) -> Vector {
  chord = line[line.size - 1] - line[0]
  is_straight = chord.length() > 0.95 * curves.length_of(line)
  (if is_straight { chord.cross(leftward).unit() } else { leftward }) * radius
}

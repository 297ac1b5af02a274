// A creature is a network of bubbles that are joined at twists. All lengths are in centimeters.
import ./color { Color }
import ./parts { Part }

// The knot at the start of a balloon takes this much of it, and so does tying off its end.
pub const knot_allowance = 4
pub const tie_off_allowance = 4

// Even the longest bubble fits on the shortest balloon, so every network can be twisted.
pub type BubbleLength = Int where 3 <= it <= 70
pub type BalloonLength = Int where 90 <= it <= 160
pub type TwistAllowance = Int where 1 <= it <= 5

// The entertainer's balloons: how long one is, and how much of it each twist takes.
pub data Stock { length: BalloonLength = 150, twist_allowance: TwistAllowance = 2 }

// What a new balloon has for its bubbles and their twists.
pub fn Stock.room(self) -> Int { @length - knot_allowance - tie_off_allowance }

// What to do where a single route can't work. Doubling still adds balloons if it isn't enough.
pub table Remedy  | label: Str {
  double_a_bubble | "Double a bubble"
  add_a_balloon   | "Add a balloon"
}

// Twists are known by number. No creature has more than 30, so a set of them fits in a word.
pub type Twist = Int where 0 <= it < 32
pub type TwistSet = u32

pub fn only(twist: Twist) -> TwistSet { u32(1) << twist }

// Whether she wants a set of matching bubbles to have twins. Auto leaves it to the planner.
pub table TwinChoice | label: Str {
  auto               | "Auto"
  always             | "Always"
  never              | "Never"
}

// A bubble that starts and ends at the same twist is a loop.
pub data Bubble {
  from: Twist,
  to: Twist,
  length: BubbleLength,
  color: Color,
  part: Part = :body,
  name: Text = "bubble",
  twin_choice: TwinChoice = :auto,
  // The part that keeps this bubble's balloon to itself, if she has asked for that.
  owner: Part? = none,
  // If this bubble was added by doubling another, this is the other's index.
  twin_of: Int? = none,
}

pub fn Bubble.is_loop(self) -> Bool { @from == @to }

// A twin that she asked for is at Always, as its original is.
pub fn Bubble.is_planners_twin(self) -> Bool { @twin_of is not none and @twin_choice == :auto }

pub fn Bubble.touches(self, twist: Twist) -> Bool { @from == twist or @to == twist }

pub fn Bubble.joins(self, one: Twist, other: Twist) -> Bool {
  (@from == one and @to == other) or (@from == other and @to == one)
}

pub fn Bubble.can_share_balloon(self, other: Bubble) -> Bool {
  @color == other.color and @owner == other.owner
}

// Matching bubbles belong to one part, and have the same name apart from "left" and "right".
pub fn Bubble.matches(self, other: Bubble) -> Bool {
  @part == other.part and @set_name() == other.set_name()
}

pub fn Bubble.set_name(self) -> Text {
  @name.words().list().filter(word => word != "left" and word != "right").join(" ")
}

// A bundle is two or more bubbles that run between the same two different twists. This is true of a
// bubble and itself, unless it's a loop.
pub fn Bubble.lies_beside(self, other: Bubble) -> Bool {
  not @is_loop() and other.joins(@from, @to) and @can_share_balloon(other)
}

// How long a balloon has to be to make this bubble and all that lie beside it.
pub fn Bubble.bundle_needs(self, bubbles: [Bubble], stock: Stock) -> Int {
  bundle = bubbles.sum(it => if @lies_beside(it) { it.length + stock.twist_allowance } else { 0 })
  knot_allowance + bundle + tie_off_allowance
}

// Whether a balloon that makes this bubble has to make the other too.
pub fn Bubble.stays_with(self, other: Bubble, bubbles: [Bubble], stock: Stock) -> Bool {
  @lies_beside(other) and @bundle_needs(bubbles, stock) <= stock.length
}

// Only a bubble that stands alone can have a twin. Doubling a loop never helps, and doubling one of
// a pair of legs would make three.
pub fn is_single(bubbles: [Bubble], index: Int) -> Bool {
  claim result == stands_alone(bubbles, index)

  bubble = bubbles[index]
  not bubble.is_loop() and bubbles.count(other => other.joins(bubble.from, bubble.to)) == 1
}

pub spec fn stands_alone(bubbles: [Bubble], index: Int) -> Bool {
  bubble = bubbles.get(index) else return false
  bubble.from != bubble.to and bubbles.count(other => other.joins(bubble.from, bubble.to)) == 1
}

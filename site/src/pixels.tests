// For tests that read colors back from a canvas.
import test_tabs { BrowserTab, TestColor, css }
import ./camera { Frame, Point }
import ./color { Color }
import ./scene { Scene }
import ./shelf
import ./sketches
import ./stage

// How each color looks along the middle of a glossy bubble.
table look_of(color: Color) -> (Int, Int, Int) {
  :red    => (241, 37, 58)
  :orange => (253, 126, 41)
  :yellow => (253, 200, 41)
  :lime   => (137, 218, 45)
  :green  => (25, 203, 120)
  :teal   => (22, 212, 226)
  :blue   => (45, 131, 244)
  :purple => (155, 84, 225)
  :pink   => (248, 97, 172)
  :brown  => (177, 100, 56)
  :white  => (233, 232, 241)
  :black  => (59, 56, 74)
}

// A canvas on the page, by its selector, and the width of its border.
pub data Canvas { selector: Text, frame: Frame, border: F64 = 0.0 }

pub const portrait_canvas = Canvas { selector: "#portrait", frame: stage.frame }

pub fn card_canvas(step: Int) -> Canvas {
  selector = "[aria-label='Enlarge step {step}'] canvas"
  Canvas { selector, frame: sketches.frame, border: 1.0 }
}

pub fn tile_canvas(tile: Str) -> Canvas { Canvas { selector: "{tile} canvas", frame: shelf.frame } }

pub fn Canvas.pixels(self, tab: BrowserTab, points: [Point]) -> List<TestColor> {
  scale = (tab.bounding_box(css(@selector)).width - 2.0 * @border) / @frame.width
  points.map(it => tab.color_at(css(@selector), @border + it.x * scale, @border + it.y * scale))
}

// Points down a diagonal through the middle, which are enough to tell two pictures apart.
pub fn Canvas.cross_section(self, tab: BrowserTab, count: Int) -> List<TestColor> {
  corner = Point { x: @frame.width, y: @frame.height }
  @pixels(tab, List.filled_by(count, i => corner * (0.3 + 0.4 * F64(i) / F64(count))))
}

// The balloon color that's most like what's at a point of the frame, if anything solid is there.
pub fn Canvas.color_at(self, tab: BrowserTab, point: Point) -> Color? {
  pixel = @pixels(tab, [point])[0]
  if pixel.a < 255 { return none }
  Color.all.min_by(color => {
    (red, green, blue) = look_of(color)
    (pixel.r - red).pow(2) + (pixel.g - green).pow(2) + (pixel.b - blue).pow(2)
  })
}

// The points along a bubble's middle that are clear of its eyes, its labels and what's in front.
pub fn clear_spots(scene: Scene, position: Int) -> List<Point> {
  sausage = scene.sausages[position]
  sausage.spine.filter(point => {
    is_covered = scene.sausages[position + 1..].any(other => {
      other.spine.any(center => (center - point).length() < 1.4 * other.radius)
    })

    is_on_eye = sausage.eyes.any(eye => (eye.center - point).length() < 1.4 * eye.radius)
    is_on_label = scene.labels.any(label => (label.at - point).length() < label.half_width())
    not (is_covered or is_on_eye or is_on_label)
  })
}

// Expects each shiny bubble that isn't hidden to be there in its color, and says how many were.
pub fn Canvas.expect_bubbles(self, tab: BrowserTab, scene: Scene) -> Int {
  var seen = 0
  for i, sausage in scene.sausages {
    if sausage.finish is :faded | :ghost { continue }
    spots = clear_spots(scene, i)
    if spots.size < 3 { continue }

    // A white highlight can cross the middle, so one spot isn't enough to go by.
    expect [spots.size / 2, 0, spots.size - 1].any(j => @color_at(tab, spots[j]) == sausage.color)
    seen += 1
  }

  seen
}

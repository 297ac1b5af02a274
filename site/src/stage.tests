import test_tabs { BoundingBox, BrowserTab, TestColor, css, open_blank_tab, open_tab }
import ./color { Color }
import ./design { Design, usual }
import ./links { code_for }
import ./parts { Style }
import ./pixels { clear_spots, portrait_canvas }
import ./sculpture { Sculpture }
import ./specimens { busiest, ready_made }
import ./visitor { click_all, heading, open_animal, tally }

with test_tabs

// Places on the portrait of the dog, as fractions of its width and height.
const body = (0.53, 0.58)
const snout = (0.31, 0.36)
const sky = (0.9, 0.2)

fn point_at(tab: BrowserTab, place: (F64, F64)) {
  box = tab.bounding_box(css("#portrait"))
  tab.point_at(css("#portrait"), place.0 * box.width, place.1 * box.height)
}

fn click_at(tab: BrowserTab, place: (F64, F64)) {
  point_at(tab, place)
  tab.pointer_down()
  tab.pointer_up()
}

fn is_painted(tab: BrowserTab, place: (F64, F64)) -> Bool {
  box = tab.bounding_box(css("#portrait"))
  tab.color_at(css("#portrait"), place.0 * box.width, place.1 * box.height).a == 255
}

fn open_tabs(tab: BrowserTab) -> List<Text> { tab.texts(css("[role=tab][aria-selected=true]")) }

test "the page paints a pink dog, and repaints it in a new color" {
  tab = open_tab("/")
  box = tab.bounding_box(css("#portrait"))
  pink = tab.color_at(css("#portrait"), box.width * 0.55, box.height * 0.57)
  expect pink.a == 255 and pink.r > pink.b > pink.g
  expect tab.color_at(css("#portrait"), 5.0, 5.0).a == 0

  tab.click("Blue")
  tab.click("Make it blue all over")
  blue = tab.color_at(css("#portrait"), box.width * 0.55, box.height * 0.57)
  expect blue.b > blue.g > blue.r
}

test "clicking a bubble opens its part, and clicking the sky does nothing" {
  tab = open_tab("/")
  click_at(tab, body)
  expect open_tabs(tab) == ["Body"]
  click_at(tab, snout)
  expect open_tabs(tab) == ["Face"]
  click_at(tab, sky)
  expect open_tabs(tab) == ["Face"]
}

test "dragging turns the creature without picking a part, until it's turned back" {
  tab = open_tab("/")
  expect is_painted(tab, snout)
  point_at(tab, snout)
  tab.pointer_down()
  point_at(tab, (0.52, 0.5))
  tab.pointer_up()
  expect not is_painted(tab, snout) and open_tabs(tab) == ["Ears"]

  tab.click("Turn it back")
  point_at(tab, sky)
  expect is_painted(tab, snout) and not tab.is_visible("Turn it back")
}

test "a touch that the browser takes over to scroll picks nothing" {
  tab = open_blank_tab()
  tab.add_touch_screen()
  tab.visit("/")
  box = tab.bounding_box(css("#portrait"))
  tab.finger_down(css("#portrait"), body.0 * box.width, body.1 * box.height)
  tab.cancel_touch()
  point_at(tab, sky)
  expect open_tabs(tab) == ["Ears"] and not tab.is_visible("Turn it back")
}

test "a typed name replaces the suggested one, until it's cleared" {
  tab = open_animal("Giraffe")
  expect heading(tab) == "How to twist the Giraffe"
  tab.type("Name", "Tall Order")
  expect heading(tab) == "How to twist the Tall Order"
  tab.type("Name", "")
  expect heading(tab) == "How to twist the Giraffe"
}

test "the portrait's tally matches the steps, for every ready-made animal" {
  set_time_limit(120s)
  tab = open_tab("/")
  expect tally(tab) == "1 balloon · 10 bubbles"
  for animal in zoo.animals[1..] {
    tab.click("Open the {animal.name}")
    balloons = tab.count(css(".balloon")).with_noun("balloon", "balloons")
    expect tally(tab) == "{balloons} · {tab.count(css(".step"))} bubbles"
  }
}

test "Routes draws a dark line through the faded body, until it's pressed again" {
  tab = open_tab("/")
  box = tab.bounding_box(css("#portrait"))
  tab.click("Routes")
  expect across_the_body(tab, box).any(color => color.r < 170)
  tab.click("Routes")
  expect across_the_body(tab, box).all(color => color.r > 200)
}

test "Routes changes the caption, and a click on a bubble still opens its part" {
  set_time_limit(120s)
  tab = open_tab("/")
  caption = css(".stage footer small")
  expect tab.texts(caption) == ["Drag to turn it. Click a bubble to change that part."]
  tab.click("Routes")
  expect tab.texts(caption) == ["Each line is one balloon, and each number is a step."]
  click_at(tab, body)
  expect open_tabs(tab) == ["Body"]
}

fn across_the_body(tab: BrowserTab, box: BoundingBox) -> List<TestColor> {
  List.filled_by(
    12,
    i => tab.color_at(css("#portrait"), body.0 * box.width, body.1 * box.height + F64(2 * i - 12)),
  )
}

test "each of a creature's parts reaches the canvas in the color that was chosen for it" {
  set_time_limit(120s)
  styles: List<Style> = [
    :snout, :perky_ears, :unicorn_horn, :straight_neck, :slim_body, :classic_legs, :loop_wings,
    :perky_tail,
  ]

  // Between them, the two creatures use all twelve colors.
  for colors in [Color.all[..8], Color.all[4..]] {
    pieces = List.filled_by(8, i => usual(styles[i], colors[i]))

    // The wings would hide all of a shorter body.
    patchwork = Design(:red, changes: pieces).with_length(:body, 40)
    tab = open_tab("/?animal={code_for(patchwork)}")
    shown = scene.portrait(Sculpture(patchwork), frame, usual_turn)
    for i, style in styles {
      nearest = shown.sausages.find_last_where(it => it.part == style.part) else panic("not shown")
      spots = clear_spots(shown, nearest)
      expect portrait_canvas.color_at(tab, spots[spots.size / 2]) == colors[i]
    }
  }
}

test "a creature with many bubbles is painted right through to the nearest" {
  set_time_limit(120s)
  tab = open_tab("/?animal={code_for(busiest())}")
  shown = scene.portrait(Sculpture(busiest()), frame, usual_turn)
  expect portrait_canvas.expect_bubbles(tab, shown) >= 20
}

test "the portrait has the Dragon's twins only while its steps do" {
  set_time_limit(120s)
  tab = open_animal("Dragon")
  dragon = ready_made("Dragon")
  doubled = scene.portrait(Sculpture(dragon), frame, usual_turn)
  plain = scene.portrait(Sculpture(dragon, remedy: :add_a_balloon), frame, usual_turn)
  twins = doubled.sausages.filter(it => it.bubble >= plain.sausages.size)

  // The places that nothing but a twin reaches.
  sides = [Point { x: 0.7 }, Point { x: -0.7 }, Point { y: 0.7 }, Point { y: -0.7 }]
  edges =
    twins.flat_map(twin => sides.map(side => twin.spine[twin.spine.size / 2] + side * twin.radius))
  spots = edges.filter(point => {
    plain.sausages.all(it => it.spine.all(center => (center - point).length() > 1.2 * it.radius))
  })

  expect not spots.is_empty()
  expect portrait_canvas.pixels(tab, spots).all(pixel => pixel.a == 255)
  tab.click("Add a balloon")
  expect portrait_canvas.pixels(tab, spots).all(pixel => pixel.a < 255)
  tab.click("Double a bubble")
  expect portrait_canvas.pixels(tab, spots).all(pixel => pixel.a == 255)
}

test "the arrow keys turn the creature, each undoing the other" {
  tab = open_tab("/")
  tab.press_in(css(".turntable"), "left")
  expect portrait_canvas.expect_bubbles(tab, scene.portrait(Sculpture(Design(:pink)), frame, 0.26))
    >= 6
  expect tab.is_visible("Turn it back")
  tab.press("right")
  expect not tab.is_visible("Turn it back")
}

test "Routes paints a dark knot for each of the Dragon's six balloons" {
  set_time_limit(120s)
  tab = open_tab("/")
  click_all(tab, ["Open the Dragon", "Routes"])
  model = Sculpture(ready_made("Dragon"))
  trails = diagram.of_routes(model, scene.portrait(model, frame, usual_turn)).trails
  expect trails.size == 6

  // A line is only 7 wide, so it can't cover all of these.
  around = [Point { x: 9.0 }, Point { x: -9.0 }, Point { y: 9.0 }, Point { y: -9.0 }]
  for trail in trails {
    for pixel in portrait_canvas.pixels(tab, around.map(offset => trail.knot + offset)) {
      expect pixel.a == 255 and max(pixel.r, pixel.g) < 170
      expect (pixel.r > pixel.g) == (trail.color == :orange)
    }
  }
}

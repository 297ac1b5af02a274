// For tests that read colors back from a canvas.
import test_tabs { BrowserTab, css }
import ./camera { Frame, Point }
import ./color { Color }

// How each color looks along the middle of a glossy bubble.
table look_of(color: Color) -> (Int, Int, Int) {
  :red    => (241, 37, 58)
  :orange => (253, 126, 41)
  :yellow => (253, 200, 41)
  :lime   => (137, 218, 45)
  :green  => (25, 203, 120)
  :teal   => (22, 212, 226)
  :blue   => (45, 131, 244)
  :purple => (155, 84, 225)
  :pink   => (248, 97, 172)
  :brown  => (177, 100, 56)
  :white  => (233, 232, 241)
  :black  => (59, 56, 74)
}

// The balloon color that's most like what a canvas has at a point of its frame, if it's painted.
pub fn color_seen(
  tab: BrowserTab,
  canvas: Str,
  frame: Frame,
  point: Point,
  border: F64 = 0.0,
) -> Color? {
  place = point * ((tab.bounding_box(css(canvas)).width - 2.0 * border) / frame.width)
  pixel = tab.color_at(css(canvas), border + place.x, border + place.y)
  if pixel.a < 255 { return none }
  Color.all.min_by(color => {
    (red, green, blue) = look_of(color)
    (pixel.r - red).pow(2) + (pixel.g - green).pow(2) + (pixel.b - blue).pow(2)
  })
}

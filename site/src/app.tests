import test_tabs { css, open_tab }

test "the page paints a pink dog on a clear background" with test_tabs {
  tab = open_tab("/")
  box = tab.bounding_box(css("canvas"))
  body = tab.color_at(css("canvas"), box.width * 0.55, box.height * 0.58)
  expect body.a == 255 and body.r > body.b > body.g
  expect tab.color_at(css("canvas"), 5.0, 5.0).a == 0
}

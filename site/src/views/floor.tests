import test_tabs { BrowserTab, css, open_tab }

with test_tabs

// The hour that a dancer is drawn at, on a floor with twelve spots.
fn hour_of(tab: BrowserTab, tag: Str) -> Int {
  floor = tab.bounding_box(css(".stage .floor"))
  token = tab.bounding_box(css(".stage [data-dancer={tag}]"))
  right = token.x + token.width / 2.0 - floor.x - floor.width / 2.0
  up = floor.y + floor.height / 2.0 - token.y - token.height / 2.0
  hours = (right.atan2(up) * 6.0 / pi).round().to_int() else panic("an angle is finite")
  hours.floor_mod(12)
}

fn corners(tab: BrowserTab, selector: Str) -> List<(Int, Int)> {
  points = tab.attribute(css(selector), "points") else ""
  numbers =
    points.replace(",", " ").words().list().filter_map(it => (try it.to_float()).round().to_int())
  List.filled_by(numbers.size / 2, at => (numbers[2 * at], numbers[2 * at + 1]))
}

test "the movers are drawn going clockwise, past hosts who stay" {
  (class, tags) = each(
    ("leaders=9&followers=12", ["L1", "L4", "L9", "F1", "F12"]),
    ("leaders=12&followers=9", ["F1", "F4", "F9", "L1", "L12"]),
  )
  tab = open_tab("/?{class}&step=5")
  tab.set_reduced_motion(true)
  expect tags.map(tag => hour_of(tab, tag)) == [0, 4, 10, 0, 11]
  tab.type("Round", "4")
  expect tags.map(tag => hour_of(tab, tag)) == [0, 4, 10, 3, 2]
}

test "the waiting spots are drawn evenly round the circle, with who's in them" {
  (class, initial) = each(("leaders=12&followers=9", "L"), ("leaders=9&followers=12", "F"))
  tab = open_tab("/?{class}&step=1")
  expect tab.count(css(".stage .spot")) == 12 and tab.count(css(".stage .spot.waiting")) == 3
  for angle in [90, 210, 330] {
    expect tab.count(css(".stage .spot.waiting[transform='rotate({angle})']")) == 1
  }

  tab.click("Next round")
  expect tab.texts(css(".stage .token.waiting")) == ["{initial}3", "{initial}7", "{initial}11"]
}

test "each loop is drawn through its own spots" {
  tab = open_tab("/?leaders=4&followers=4&step=2")
  expect tab.count(css(".stage .paths polyline")) == 2
  expect corners(tab, ".stage .paths polyline:first-child") == [(0, -185), (0, 185), (0, -185)]
  expect corners(tab, ".stage .paths polyline:last-child") == [(185, 0), (-185, 0), (185, 0)]
}

test "a couple stand one behind the other, with the mover on the outside" {
  tab = open_tab("/")
  mover = tab.bounding_box(css("[data-dancer=F1]"))
  expect mover.y + mover.height <= tab.bounding_box(css("[data-dancer=L1]")).y
}

test "a loop has one color for its line, its spots and its place in the list" {
  tab = open_tab("/?followers=12&step=3")
  (index, hue) = each((0, 350), (1, 127), (2, 264))
  for selector in [
    ".stage .paths polyline:nth-child({index + 1})",
    ".stage .spot[transform='rotate({90 + 30 * index})']",
    ".loops li:nth-child({index + 1})",
  ] {
    expect (tab.attribute(css(selector), "style") else "").contains("--hue: {hue}")
  }
}

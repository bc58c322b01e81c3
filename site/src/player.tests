// What the page tests do as a player would.
import json
import test_tabs { BrowserTab, TestColor, css, open_blank_tab, wait }
import ./art/charms
import ./art/lens { Point }
import ./rules/hex { Cell, Coordinate }
import ./rules/towns { record_of }

pub const bubble = css("#bubble")

pub const surface = css(".surface")

// The picture stands still unless it `is_moving`, so that its colors can be read.
pub fn new_tab(is_phone: Bool = false, is_moving: Bool = false) -> BrowserTab {
  tab = open_blank_tab()
  tab.set_frame_rate(4)
  tab.set_reduced_motion(not is_moving)
  if is_phone { tab.add_touch_screen() }
  if is_phone { tab.resize(360, 740) } else { tab.resize(1366, 820) }
  tab
}

// Opens bubble 7. Its spokes cross thin film at (0, -6), and dust at (2, 0), (6, 0) and (0, -9).
pub fn open_game(is_phone: Bool = false) -> BrowserTab {
  tab = new_tab(is_phone: is_phone)
  tab.store(:local, "frost-town", `{"building": {"seed": 7}}`)
  tab.visit("/")
  tab
}

// What the page saves for these towns, which are given as the codes of their links.
pub fn save_of(building: Str? = none, album: [Text] = []) -> Text {
  town = json.encode(building.map(code => record_of(code)))
  "\{\"building\": {town}, \"album\": {json.encode(album.map(code => record_of(code)))}}"
}

pub fn open_save(save: Str, address: Str = "/", is_phone: Bool = false) -> BrowserTab {
  tab = new_tab(is_phone: is_phone)
  tab.store(:local, "frost-town", save)
  tab.visit(address)
  tab
}

// Where a cell is on the canvas, in the screen's pixels.
pub fn spot_of(tab: BrowserTab, q: Coordinate, r: Coordinate) -> (F64, F64) {
  size = tab.bounding_box(bubble).width
  point = lens.point_of(Cell { q, r }) / lens.picture_size
  ((point.x + 0.5) * size, (point.y + 0.5) * size)
}

pub fn point_to(tab: BrowserTab, q: Coordinate, r: Coordinate) {
  (x, y) = spot_of(tab, q, r)
  tab.point_at(surface, x, y)
}

pub fn click_cell(tab: BrowserTab, q: Coordinate, r: Coordinate) {
  point_to(tab, q, r)
  tab.pointer_down()
  tab.pointer_up()
}

pub fn touch(tab: BrowserTab, q: Coordinate, r: Coordinate) {
  (x, y) = spot_of(tab, q, r)
  tab.finger_down(surface, x, y)
}

pub fn tap(tab: BrowserTab, q: Coordinate, r: Coordinate) {
  touch(tab, q, r)
  tab.finger_up()
  wait(500ms)
}

pub fn choose(tab: BrowserTab, title: Str) { tab.click(css(".tile", showing: title)) }

// Places the first crystal, and runs streets along the spokes out to this ring.
pub fn build_spokes(tab: BrowserTab, length: Coordinate) {
  for ring in 0..=length { click_cell(tab, 0, -ring) }
}

pub fn tiles_left(tab: BrowserTab) -> List<Text> { tab.texts(css(".tile small")) }

pub fn color_of(tab: BrowserTab, q: Coordinate, r: Coordinate) -> TestColor {
  (x, y) = spot_of(tab, q, r)
  tab.color_at(bubble, x, y)
}

pub fn sprites(tab: BrowserTab) -> Text { tab.texts(css(".count")).join("") }

// Whether a street is drawn in a cell. Its middle is a plain blue, which no ground is.
pub fn is_street(tab: BrowserTab, q: Coordinate, r: Coordinate) -> Bool {
  color = color_of(tab, q, r)
  color.b >= 180 and color.b - color.r > 80
}

pub fn stars(tab: BrowserTab) -> Text { tab.name_of(css(".panel .stars")) }

// The color at a point that's `offset` from a cell's middle, in the picture's units.
pub fn color_near(tab: BrowserTab, q: Coordinate, r: Coordinate, offset: Point) -> TestColor {
  (x, y) = spot_of(tab, q, r)
  scale = tab.bounding_box(bubble).width / lens.picture_size
  tab.color_at(bubble, x + offset.x * scale, y + offset.y * scale)
}

// What the badge on a wish's cell is, going by its middle.
pub fn badge_at(tab: BrowserTab, q: Coordinate, r: Coordinate) -> Str {
  wait(500ms)
  color = color_near(tab, q, r, charms.badge_offset)
  match (color.r, color.g, color.b) {
    (255, 212, 115) => "full star"
    (255, 154, 133) => "cross"
    (0..=40, 0..=40, 0..=60) => "hollow star"
    else => "nothing"
  }
}

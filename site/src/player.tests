// What the page tests share: opening the page, playing as a player would, and reading it back.
import json
import test_tabs { BrowserTab, TestColor, css, open_blank_tab, role, wait }
import ./art/charms
import ./art/lens { Point }
import ./rules/hex { Cell, Coordinate }
import ./rules/record { Record }
import ./rules/save
import ./rules/towns { record_of }

pub const bubble = css("#bubble")

pub const surface = css(".surface")

// This is spelt out here, and not taken from the page, since people's towns are under it.
const save_key = "frost-town"

pub data Device { width: Int, height: Int, pixel_ratio: F64 = 1.0, is_touch: Bool = false }

pub const desktop = Device { width: 1366, height: 820 }
pub const phone = Device { width: 360, height: 740, is_touch: true }

// The picture stands still unless it `is_moving`, so that its colors can be read.
pub fn new_tab(device: Device = desktop, is_moving: Bool = false) -> BrowserTab {
  tab = open_blank_tab()
  tab.set_frame_rate(4)
  tab.set_reduced_motion(not is_moving)
  if device.is_touch { tab.add_touch_screen() }
  tab.resize(device.width, device.height, pixel_ratio: device.pixel_ratio)
  tab
}

// With no `saved` text, the tab finds whatever the test's other tabs have saved.
pub fn open_page(
  saved: Str? = none,
  address: Str = "/",
  device: Device = desktop,
  is_moving: Bool = false,
) -> BrowserTab {
  tab = new_tab(device: device, is_moving: is_moving)
  if saved is some(text) { put_save(tab, text) }
  tab.visit(address)
  tab
}

// Bubble 7's spokes cross thin film at (0, -6), and dust at (2, 0), (6, 0) and (0, -9).
pub const bare_bubble = `{"building": {"seed": 7}}`

// What the page saves for these towns, which are given as the codes of their links.
pub fn save_of(building: Str? = none, album: [Text] = []) -> Text {
  town = json.encode(building.map(code => record_of(code)))
  "\{\"building\": {town}, \"album\": {json.encode(album.map(code => record_of(code)))}}"
}

// Writes the save as another tab would. A tab that's frozen doesn't hear of that.
pub fn put_save(tab: BrowserTab, text: Str, is_heard: Bool = true) {
  tab.store(:local, save_key, text, is_heard: is_heard)
}

pub fn saved_text(tab: BrowserTab) -> Text {
  tab.stored(:local, save_key) else panic("nothing is saved")
}

// The town in progress, as it's saved.
pub fn saved_town(tab: BrowserTab) -> Record {
  save.read(saved_text(tab))?.building else panic("no town is saved")
}

// The damaged save that the page has kept aside.
pub fn unread_text(tab: BrowserTab) -> Text? { tab.stored(:local, "{save_key}.unread") }

// Where a cell is on the canvas, in the screen's pixels.
pub fn spot_of(tab: BrowserTab, q: Coordinate, r: Coordinate) -> (F64, F64) {
  size = tab.bounding_box(bubble).width
  point = lens.point_of(Cell { q, r }) / lens.picture_size
  ((point.x + 0.5) * size, (point.y + 0.5) * size)
}

pub fn point_to(tab: BrowserTab, q: Coordinate, r: Coordinate) {
  (x, y) = spot_of(tab, q, r)
  tab.point_at(surface, x, y)
}

pub fn click_cell(tab: BrowserTab, q: Coordinate, r: Coordinate) {
  point_to(tab, q, r)
  tab.pointer_down()
  tab.pointer_up()
}

pub fn touch(tab: BrowserTab, q: Coordinate, r: Coordinate) {
  (x, y) = spot_of(tab, q, r)
  tab.finger_down(surface, x, y)
}

pub fn tap(tab: BrowserTab, q: Coordinate, r: Coordinate) {
  touch(tab, q, r)
  tab.finger_up()
  wait(500ms)
}

pub fn choose(tab: BrowserTab, title: Str) { tab.click(css(".tile", showing: title)) }

// Places the first crystal, and runs streets along the spokes out to this ring.
pub fn build_spokes(tab: BrowserTab, length: Coordinate) {
  for ring in 0..=length { click_cell(tab, 0, -ring) }
}

// Finishes a town that has tiles left, so the page asks first.
pub fn finish_early(tab: BrowserTab) {
  tab.click("Finish")
  tab.click("Finish now")
}

pub fn tiles_left(tab: BrowserTab) -> List<Text> { tab.texts(css(".tile small")) }

pub fn tiles_in_all(tab: BrowserTab) -> Int {
  tiles_left(tab).sum(text => text.cut(' ').0.to_int() else panic("that isn't a count"))
}

pub fn sprites(tab: BrowserTab) -> Text { tab.texts(css(".count")).join("") }

pub fn stars(tab: BrowserTab) -> Text { tab.name_of(css(".panel .stars")) }

pub fn figures(tab: BrowserTab) -> Text { "{sprites(tab)}, {stars(tab)}" }

pub fn report(tab: BrowserTab) -> Text { tab.texts(role(:status)).join("") }

// What has become of each wish.
pub fn states(tab: BrowserTab) -> List<Text> { tab.texts(css(".wishes .state")) }

// The top line of a placement's forecast, and its gain if it has one.
pub fn headline(tab: BrowserTab) -> List<Text> { tab.texts(css(".outlook h2 span")) }

pub fn to_beat_line(tab: BrowserTab) -> Text { tab.texts(css(".to-beat")).join("") }

// These two read an album that's open.
pub fn names_in_album(tab: BrowserTab) -> List<Text> { tab.texts(css(".album strong")) }

pub fn captions_in_album(tab: BrowserTab) -> List<Text> { tab.texts(css(".album small")) }

pub fn color_of(tab: BrowserTab, q: Coordinate, r: Coordinate) -> TestColor {
  (x, y) = spot_of(tab, q, r)
  tab.color_at(bubble, x, y)
}

// Whether a street is drawn in a cell. Its middle is a plain blue, which no ground is.
pub fn is_street(tab: BrowserTab, q: Coordinate, r: Coordinate) -> Bool {
  color = color_of(tab, q, r)
  color.b >= 180 and color.b - color.r > 80
}

// The color at a point that's `offset` from a cell's middle, in the picture's units.
pub fn color_near(tab: BrowserTab, q: Coordinate, r: Coordinate, offset: Point) -> TestColor {
  (x, y) = spot_of(tab, q, r)
  scale = tab.bounding_box(bubble).width / lens.picture_size
  tab.color_at(bubble, x + offset.x * scale, y + offset.y * scale)
}

// What the badge on a wish's cell is, going by its middle.
pub fn badge_at(tab: BrowserTab, q: Coordinate, r: Coordinate) -> Str {
  wait(500ms)
  color = color_near(tab, q, r, charms.badge_offset)
  match (color.r, color.g, color.b) {
    (255, 212, 115) => "full star"
    (255, 154, 133) => "cross"
    (0..=40, 0..=40, 0..=60) => "hollow star"
    else => "nothing"
  }
}

// The frost sprites, who flit from their homes toward the first crystal and back.
import browser
import math
import ../rules/town { Town }
import ./lens { Point, point_of }
import ./drawing { Pen, fill, glow, resize, start_picture, trace_circle }

const cells_a_second = 0.55
const sprite_size = 36.0

// If they all went the whole way, they would crowd the center.
const longest_errand = 4

// `head_start` is how many cells along its round trip the sprite is when the page opens.
pub data Errand { way: List<Point>, head_start: F64 }

// To draw every sprite would hide the town, so only every third tile sends one out.
pub fn errands_in(town: Town) -> List<Errand> {
  homes = town.ice.tiles.keys().filter(cell => cell.ring() > 1 and (cell.q + 2 * cell.r) % 3 == 0)
  homes.map(home => {
    way = town.ice.way_home(home)
    Errand {
      way: way[..min(way.size, longest_errand)].map(point_of),
      head_start: F64((home.q * 37 + home.r * 101).floor_mod(211)) * 0.31,
    }
  })
}

pub fn Errand.position(self, seconds: F64) -> Point {
  length = F64(@way.size - 1)
  along = ((seconds * cells_a_second + @head_start).floor_mod(2.0 * length) - length).abs()
  step = along.floor().to_int_clamped(0, @way.size - 2)
  @way[step] + (@way[step + 1] - @way[step]) * (along - F64(step))
}

// One sprite, which is drawn once and then stamped.
pub fn paint_stamp(stamp: HTMLCanvasElement) {
  resize(stamp, 96)
  pen = start_picture(stamp)
  glow(pen, Point {}, 500.0, "255 225 150", 0.95)
  for side in [-1.0, 1.0] {
    pen.begin_path()
    pen.ellipse(side * 125.0, -60.0, 125.0, 55.0, -side * 0.6, 0, math.tau)
    fill(pen, "rgb(255 255 255 / 0.85)")
  }

  trace_circle(pen, Point {}, 80.0)
  fill(pen, "#fffbe8")
}

pub fn draw(pen: Pen, errands: [Errand], stamp: HTMLCanvasElement, seconds: F64) {
  for errand in errands {
    beat = seconds * 1.3 + errand.head_start
    at = errand.position(seconds) + Point { x: 17.0 * beat.cos(), y: 14.0 * (1.7 * beat).sin() }
    width = sprite_size * (0.9 + 0.1 * (11.0 * beat).sin())
    pen.draw_image(stamp, at.x - width / 2.0, at.y - sprite_size / 2.0, width, sprite_size)
  }
}

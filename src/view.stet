// Places the board on the page. A board's y points up, and the page's points down.
import ./board { Board }
import ./geometry { Bounds, Point, Shape }

pub const page_width = 1200.0
pub const margin = 30.0
const padding = 40.0  // between the copper and the edge of the board's panel
const max_copper_width = page_width - 2.0 * (margin + padding)
const max_copper_height = 900.0

// A place on the page, in pixels.
pub data PagePoint { x: F64, y: F64 }

// Where a pad is on the page. An oval pad lies along an axis, so it's a rectangle with round
// corners.
pub data Frame { centre: PagePoint, width: F64, height: F64, corner_radius: F64 }

pub fn Frame.short_side(self) -> F64 { min(@width, @height) }

pub type View { extent: Bounds, pixels_per_unit: F64, pub readonly top: F64 }

// Fits all the copper in a panel that's as wide as the page's margins allow.
pub fn View.new(board: Board, top: F64) -> View {
  all_bounds = board.copper().map(piece => piece.shape.bounds())

  // An empty board gets an empty strip.
  var extent = all_bounds.first() else Bounds { left: 0, right: 10, bottom: 0, top: 1 }
  for bounds in all_bounds {
    extent = Bounds {
      left: min(extent.left, bounds.left),
      right: max(extent.right, bounds.right),
      bottom: min(extent.bottom, bounds.bottom),
      top: max(extent.top, bounds.top),
    }
  }

  pixels_per_unit = min(
    max_copper_width / F64(extent.right - extent.left),
    max_copper_height / F64(extent.top - extent.bottom),
  )
  View { extent, pixels_per_unit, top }
}

pub fn View.height(self) -> F64 { @pixels(@extent.top - @extent.bottom) + 2.0 * padding }
pub fn View.pixels(self, length: Int) -> F64 { F64(length) * @pixels_per_unit }
pub fn View.point(self, point: Point) -> PagePoint { @point_at(point.x, point.y) }

pub fn View.frame(self, pad: Shape) -> Frame {
  bounds = pad.bounds()
  corner = @point_at(bounds.left, bounds.top)
  (width, height) = (@pixels(bounds.right - bounds.left), @pixels(bounds.top - bounds.bottom))
  Frame {
    centre: PagePoint { x: corner.x + width / 2.0, y: corner.y + height / 2.0 },
    width,
    height,
    corner_radius: if pad is :stroke(stroke) { @pixels(stroke.radius) } else { 0.0 },
  }
}

fn View.point_at(self, x: Int, y: Int) -> PagePoint {
  left = (page_width - @pixels(@extent.right - @extent.left)) / 2.0
  PagePoint { x: left + @pixels(x - @extent.left), y: @top + padding + @pixels(@extent.top - y) }
}

// Three decimals keep the copper sharp when a large board is zoomed in on.
pub fn px(pixels: F64) -> Text { pixels.to_fixed(3).without_trailing_zeros() }

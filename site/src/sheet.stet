// Where a strip's panels go in its saved picture, in pixels.
import ./cast { panel_height, panel_width }
import ./geometry { Rect, dots_per_pixel }
import ./strip { most_panels }

const width = panel_width / dots_per_pixel
const height = panel_height / dots_per_pixel
const gutter = 40

pub data Sheet { width: Int, height: Int, frames: List<Rect> }

pub fn sheet_for(count: Int) -> Sheet {
  require 1 <= count <= most_panels

  // Each panel is whole and on the sheet.
  claim result.frames.size == count and every frame in result.frames {
    frame.width() == 1200
      and frame.height() == 800
      and 0 <= frame.left
      and frame.right <= result.width
      and 0 <= frame.top
      and frame.bottom <= result.height
  }

  // A later one is at least a gutter further along the same row, or further down.
  claim every i, later in result.frames {
    every earlier in result.frames[..i] {
      (later.top == earlier.top and later.left >= earlier.right + 40)
        or later.top >= earlier.bottom + 40
    }
  }

  columns = if count == 4 { 2 } else { min(count, 3) }
  Sheet {
    width: columns * (width + gutter) - gutter,
    height: count.ceil_div(columns) * (height + gutter) - gutter,
    frames: List.filled_by(count, at => {
      (left, top) = (at % columns * (width + gutter), at / columns * (height + gutter))
      Rect { left, top, right: left + width, bottom: top + height }
    }),
  }
}

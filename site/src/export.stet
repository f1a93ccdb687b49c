// Saves the artwork as a file. It's taken from the small pictures, so it has just what she sees.
import browser
import ./cast { panel_height, panel_width }
import ./copies { ArtworkCopy }
import ./messages
import ./sheet { sheet_for }
import ./studio

pub const file_name = "balloons-with-a-temper"

// A PNG has twice the panels' pixels each way, which is enough to print.
const png_scale = 2

pub table Extent | label: Str {
  strip          | "Whole strip"
  panel          | "This panel"
}

fn places_in(extent: Extent) -> List<Int> {
  match extent {
    :strip => List.filled_by(studio.strip.panels.size, at => at)
    :panel => [studio.current]
  }
}

// Each panel is an <svg> of its own, which clips it and gives it its own coordinates.
fn svg_file(places: [Int]) -> File {
  sheet = sheet_for(places.size)
  size = "width='{sheet.width}' height='{sheet.height}'"
  var markup =
    "<svg xmlns='http://www.w3.org/2000/svg' viewBox='0 0 {sheet.width} {sheet.height}' {size}>"
  markup.add("<rect {size} fill='#fff'/>")
  for i, frame in sheet.frames {
    artwork = document.get_element_by_id(ArtworkCopy.small_picture(places[i]).id())
      else panic("the artwork isn't on the page")
    place = "x='{frame.left}' y='{frame.top}' width='{frame.width()}' height='{frame.height()}'"
    markup.add("<svg {place} viewBox='0 0 {panel_width} {panel_height}'>")
    markup.add(XMLSerializer().serialize_to_string(artwork) + "</svg>")
  }

  File([markup + "</svg>"], "{file_name}.svg", type: "image/svg+xml")
}

pub fn save_svg(extent: Extent) { Files.download(svg_file(places_in(extent))) }

pub action save_png(extent: Extent) {
  skip if running

  picture = await rasterize(places_in(extent)) catch _ {
    messages.show("This browser couldn't make a PNG. Try saving an SVG.", kind: :error)
    return
  }

  Files.download(File([picture], "{file_name}.png", type: "image/png"))
}

// A phone may not allow a canvas as large as a strip.
data NoCanvas {}

fn rasterize(places: [Int]) -> Blob {
  sheet = sheet_for(places.size)
  (png_width, png_height) = (png_scale * sheet.width, png_scale * sheet.height)
  image = document.create_element("img")

  // An SVG could hold a script, but this is the page's own, and an image never runs one.
  address = URL.any_create_object_url(svg_file(places))
  image.src = address
  await image.decode()
  URL.revoke_object_url(address)
  canvas = OffscreenCanvas(png_width, png_height)
  context = canvas.get_context("2d") else fail NoCanvas {}
  context.draw_image(image, 0, 0, png_width, png_height)
  await canvas.convert_to_blob(type: "image/png")
}

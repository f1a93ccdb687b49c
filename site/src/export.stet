// Saves the artwork as a file. It's taken from the page, so the file has just what she sees there.
import browser
import ./cast { panel_height, panel_width }
import ./geometry { dots_per_pixel }
import ./messages

const file_name = "balloons-with-a-temper"

// A PNG has twice the panel's pixels each way, which is enough to print.
const png_width = 2 * panel_width / dots_per_pixel
const png_height = 2 * panel_height / dots_per_pixel

fn svg_file() -> File {
  artwork = document.get_element_by_id("artwork-0") else panic("the artwork isn't on the page")
  size = "width='{panel_width / dots_per_pixel}' height='{panel_height / dots_per_pixel}'"
  start =
    "<svg xmlns='http://www.w3.org/2000/svg' viewBox='0 0 {panel_width} {panel_height}' {size}>"
  markup = XMLSerializer().serialize_to_string(artwork)
  File([start + markup + "</svg>"], "{file_name}.svg", type: "image/svg+xml")
}

pub fn save_svg() { Files.download(svg_file()) }

pub action save_png() {
  skip if running

  picture = await rasterize(svg_file()) catch _ {
    messages.show("This browser couldn't make a PNG. Try saving an SVG.", kind: :error)
    return
  }

  Files.download(File([picture], "{file_name}.png", type: "image/png"))
}

fn rasterize(svg: File) -> Blob {
  image = document.create_element("img")

  // An SVG could hold a script, but this is the page's own, and an image never runs one.
  address = URL.any_create_object_url(svg)
  image.src = address
  await image.decode()
  URL.revoke_object_url(address)
  canvas = OffscreenCanvas(png_width, png_height)
  context = canvas.get_context("2d") else panic("a new canvas has no context")
  context.draw_image(image, 0, 0, png_width, png_height)
  await canvas.convert_to_blob(type: "image/png")
}

// The picture of one pressed plant.
import browser
import ./art/grain { Look }
import ./art/pressed

// A canvas is painted once, so its key gives another look a new one.
pub view Specimen(look: Look) {
  <canvas
    key="{look.grip} {look.plumpness} {look.bristles} {look.coat} {look.lateness}"
    aria-hidden="true"
    on.mount={paint(element, look)}
  ></canvas>
}

fn paint(canvas: HTMLCanvasElement, look: Look) {
  pen = canvas.get_context("2d") else return
  scale = max(F64(canvas.client_width), 100.0) * max(window.device_pixel_ratio, 2.0) / pressed.width
  canvas.width = (pressed.width * scale).to_int_clamped(1, 2000)
  canvas.height = (pressed.height * scale).to_int_clamped(1, 2600)
  pen.scale(scale, scale)
  pressed.draw(pen, look)
}

// The canvas that the game is played on.
import browser
import ./game
import ./picture/camera { Camera }
import ./picture/relief { Relief }
import ./picture/scene
import ./rules/grid { point }

var relief = Relief()

fn animate(canvas: HTMLCanvasElement) {
  pen = canvas.get_context("2d", alpha: false) else return
  loop {
    _ = await Window.next_frame()
    camera =
      Camera(game.crossing.car.pose.at, point(F64(canvas.client_width), F64(canvas.client_height)))
    aim(pen, camera)
    scene.draw(pen, camera.area(), game.crossing, edit @relief)
    @relief.paint_ahead(game.crossing)
  }
}

// Fits the canvas to its place on the screen, and has the pen measure in metres.
fn aim(pen: CanvasRenderingContext2D, camera: Camera) {
  sharpness = min(window.device_pixel_ratio, 2.0)
  width = (camera.size.x * sharpness).to_int_clamped(1, 8192)
  height = (camera.size.y * sharpness).to_int_clamped(1, 8192)
  canvas = pen.canvas
  if (canvas.width, canvas.height) != (width, height) {
    canvas.width = width
    canvas.height = height
  }

  zoom = camera.scale * sharpness
  corner = camera.area().from * -zoom
  pen.set_transform(zoom, 0, 0, zoom, corner.x, corner.y)
}

pub view Stage() {
  <canvas
    class="stage"
    role="img"
    aria-label="The lake bed, seen from above the car"
    on.mount={await animate(element)}
  ></canvas>
}

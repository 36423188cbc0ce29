// The canvas that the game is played on.
import browser
import ./game
import ./picture/camera { Camera }
import ./picture/gauge
import ./picture/photograph
import ./picture/planks
import ./picture/relief { Relief }
import ./picture/scene
import ./picture/spray { Spray }
import ./rules/car { Car }
import ./rules/grid { point }

// A slow or hidden tab loses the rest of a gap between frames that's longer than this, in seconds.
const longest_frame = 0.1

var relief = Relief()
var spray = Spray()
var painted_attempt = 0

// How many times the browser has wiped a canvas, as it does when its graphics are restarted.
var wipes = 0

fn note_wipe() {
  @relief.forget_all()
  @wipes += 1
}

fn animate(canvas: HTMLCanvasElement) {
  pen = canvas.get_context("2d", alpha: false) else return
  for sheet in @relief.canvases() { sheet.on_contextrestored(_ => note_wipe()) }
  var last_frame = await Window.next_frame()
  loop {
    now = await Window.next_frame()
    seconds = min((now - last_frame) / 1000.0, longest_frame)
    game.pass_time(seconds)

    // The overhead picture hides most of the stage, so the last frame will do behind it.
    if game.screen != :overhead {
      @spray.advance(seconds, game.crossing)
      draw(pen)
    }

    last_frame = now
  }
}

fn draw(pen: CanvasRenderingContext2D) {
  forget_old_lake()
  car = Car { ..game.crossing.car, pose: game.shown_pose() }
  size = point(F64(pen.canvas.client_width), F64(pen.canvas.client_height))
  camera = Camera.following(car.pose.at, size)
  aim(pen, camera)
  scene.draw(pen, camera.area(), game.crossing, car, edit @relief)
  if game.screen == :driving { planks.draw_outlines(pen, game.crossing, car.pose) }
  @spray.draw(pen)
  if game.crossing.can_call_tractor() { gauge.draw(pen, car, game.crossing.ground) }
  @relief.paint_ahead(game.crossing)
}

// Draws the overhead picture, from the same ground that the stage shows, and again after a wipe.
pub fn develop(canvas: HTMLCanvasElement, caption: Str) {
  pen = canvas.get_context("2d") else return
  canvas.on_contextrestored(_ => note_wipe())
  forget_old_lake()
  loop {
    photograph.draw(pen, game.crossing, edit @relief, game.lake.title, caption)
    drawn_after = @wipes
    await until @wipes != drawn_after

    // The canvases come back one at a time, so this waits for the rest of them.
    _ = await Window.next_frame()
  }
}

fn forget_old_lake() {
  if @painted_attempt == game.attempt { return }
  @relief.forget_all()
  @painted_attempt = game.attempt
}

// Fits the canvas to its place on the screen, and has the pen measure in metres.
fn aim(pen: CanvasRenderingContext2D, camera: Camera) {
  sharpness = min(window.device_pixel_ratio, 2.0)
  width = (camera.size.x * sharpness).to_int_clamped(1, 8192)
  height = (camera.size.y * sharpness).to_int_clamped(1, 8192)
  canvas = pen.canvas
  if (canvas.width, canvas.height) != (width, height) {
    canvas.width = width
    canvas.height = height
  }

  zoom = camera.scale * sharpness
  corner = camera.area().from * -zoom
  pen.set_transform(zoom, 0, 0, zoom, corner.x, corner.y)
}

pub view Stage() {
  <canvas
    class="stage"
    role="img"
    aria-label="The lake bed, seen from above the car"
    on.mount={await animate(element)}
  ></canvas>
}

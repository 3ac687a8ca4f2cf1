// A press on one of the loom's strips, which turns out to be a click or a drag.
import page
import extra/sortable/dragging
import ./layout { Area, Point }
import ./session

// How many pixels a hand may shake in a click or a tap. A strip lifts sooner than that.
const shake = 12.0

// `whole` is the area that the loom's drawing covers.
pub helper strip_press(whole: Area) {
  var start = Point { x: 0.0, y: 0.0 }
  var farthest = 0.0
  var is_cancelled = false

  // A strip moves with the pointer, so the browser takes the end of a drag for a click too. A press
  // isn't one once it has strayed or been cancelled, wherever it ends.
  pub live is_click = @farthest <= shake and not @is_cancelled

  live drag = dragging.drag<Size>(
    on.lift: start_moving(value),
    on.follow: follow(),
    on.drop: release(),
    on.cancel: cancel(),
  )

  pub fn begin(strip: Size, event: PointerEvent) {
    if not @drag.begin(strip, event.handle, on_handle: true) { return }
    session.choose_strip(strip)
    @start = Point { x: event.client_x, y: event.client_y }
    @farthest = 0.0
    @is_cancelled = false
  }

  // In a quick flick, the move that lifts the strip may be the only one.
  fn start_moving(strip: Size) {
    session.lift(strip)
    follow()
  }

  fn follow() {
    box = page.rect("#loom") else return
    scale = min(box.width / whole.width, box.height / whole.height)
    (x, y) = (@drag.pointer.x - @start.x, @drag.pointer.y - @start.y)
    @farthest = max(@farthest, x.hypot(y))
    session.carry(Point { x: x / scale, y: y / scale })
  }

  fn release() { @is_cancelled = session.put_down() == :cancelled }

  fn cancel() {
    @is_cancelled = true
    session.put_back()
  }
}

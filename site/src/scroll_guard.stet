// Tells a finger that works a slider from one that only scrolls the page, or stops it coasting.
import browser

// The page counts as coasting for this long after it has scrolled.
const coasting_time = 100ms

// A finger that lands to stop the page may slip by this many pixels.
const stopping_slip = 10.0

// A slider jumps to a finger as it lands, before the browser knows what she means by it. This goes
// around one, and calls `on.stray` each time that such a move has to be undone.
pub view ScrollGuard(children: view(), on.stray, ...div) {
  // Once a finger scrolls, the browser cancels its pointer, but the slider goes on hearing it until
  // it lifts.
  var is_scrolling = false

  // If a finger landed while the page was coasting, `stopped_at` is how far across it did.
  var last_scroll = Clock.monotonic() - coasting_time
  var stopped_at: F64? = none

  fn land(event: PointerEvent) {
    is_coasting = event.touch and Clock.monotonic() - @last_scroll < coasting_time
    @stopped_at = if is_coasting { event.client_x } else { none }
  }

  fn lift(event: PointerEvent) {
    if @stopped_at is some(x) and (event.client_x - x).abs() < stopping_slip { on.stray() }
  }

  fn begin_scroll(event: PointerEvent) {
    @is_scrolling = event.touch
    on.stray()
  }

  <div
    ...
    on.mount={document.on_scroll(_ => @last_scroll = Clock.monotonic())}
    on.pointerdown={land(event)}
    on.pointerup={lift(event)}
    on.pointercancel={begin_scroll(event)}
    on.input={if @is_scrolling { on.stray() }}
    on.touchend={@is_scrolling = false}
    on.touchcancel={@is_scrolling = false}
  >
    children()
  </div>
}

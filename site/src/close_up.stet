// One pass's picture of a contact, with a ruler to lay over its shadow.
import browser
import extra/gestures
import widgets/range_slider { Range, Slider }
import ./expedition
import ./finds
import ./logbook { Reading }
import ./look { Look }
import ./pixels { Pixels }
import ./ruler { notch, snap }
import ./side_view { SideView }

// The page counts as moving for this long after it has scrolled, and a finger that slides fewer
// pixels than this hasn't dragged.
const coasting_time = 100ms
const shortest_drag = 10.0

// `saved` is the contact's reading on this pass. `on.grab` is called as the ruler is taken up.
pub view CloseUp(thing: Size, pass: Size, sight: Look, saved: Reading?, on.grab) {
  // These are in centimeters from beneath the sonar. `laid` is where the ruler was last put down,
  // whether or not it counted there. The anchor is where a drag began.
  var ruler = resting_ruler(sight, saved)
  var laid = resting_ruler(sight, saved)
  var anchor: Int? = none

  var pointers = gestures.Pointers.new()

  // The slider jumps to a finger as it lands, before the browser knows whether she means to scroll.
  // If she does, it cancels the pointer, but the slider goes on hearing the finger until it lifts.
  var is_scrolling = false

  // A finger may also land only to stop the page coasting. `stopped_at` is how far across it did.
  var last_scroll = Clock.monotonic() - coasting_time
  var stopped_at: F64? = none

  live bottom = finds.seabed_during(pass, expedition.log, expedition.bottom)
  live echoes = sight.picture(@bottom)
  live reading: Reading? = if @ruler.low == @ruler.high {
    none
  } else {
    Reading { pass, start: u16(@ruler.low), tip: u16(@ruler.high) }
  }

  live estimate = if @reading is some(taken) { sight.estimate(taken, @bottom) } else { none }

  // Another tab may take a reading too.
  task follow_saved {
    restart on saved

    @laid = resting_ruler(sight, saved)
    put_back()
  }

  // A second finger calls the drag off.
  fn press(event: PointerEvent) {
    if event.button != 0 { return }
    @pointers.press(event)
    if @pointers.count() == 1 { @anchor = range_under(sight, event) } else { put_back() }
  }

  fn drag(event: PointerEvent) {
    if @pointers.move(event) is none { return }
    from = @anchor else return
    to = range_under(sight, event)
    @ruler = Range { low: min(from, to), high: max(from, to) }
  }

  fn lift(event: PointerEvent) {
    is_tap = @pointers.lift(event)
    if is_tap or @anchor is none or @reading is none { put_back() } else { keep() }
  }

  fn cancel(event: PointerEvent) {
    @pointers.cancel(event)
    put_back()
  }

  // A ruler that doesn't count isn't saved, but stays put, so that the sliders can walk on.
  fn keep() {
    (@anchor, @laid) = (none, @ruler)
    if @reading is some(taken) and @estimate is not none { expedition.measure(thing, taken) }
  }

  fn put_back() { (@anchor, @ruler) = (none, @laid) }

  fn begin_scroll(event: PointerEvent) {
    @is_scrolling = event.touch
    put_back()
  }

  fn land(event: PointerEvent) {
    is_coasting = event.touch and Clock.monotonic() - @last_scroll < coasting_time
    @stopped_at = if is_coasting { event.client_x } else { none }
  }

  fn leave(event: PointerEvent) {
    if @stopped_at is some(x) and (event.client_x - x).abs() < shortest_drag { put_back() }
  }

  <div class="study" on.pointerdown={on.grab()} on.focusin={on.grab()}>
    <div
      class="close-up"
      on.pointerdown={press(event)}
      on.pointermove={drag(event)}
      on.pointerup={lift(event)}
      on.pointercancel={cancel(event)}
    >
      <Pixels pixels={@echoes} label="Close-up, with the sonar to the left"/>
      <span class="sonar">"◂ sonar, {sight.range.to_fixed(0)} m"</span>
      <span class="scale" style.width="{200.0 / look.width}%">"2 m"</span>
      <div class="guide" style.top="{sight.guide() * 100.0}%"></div>
      if @reading is not none {
        <div
          class="ruler"
          style.top="{sight.guide() * 100.0}%"
          style.left="{percent(sight, @ruler.low)}%"
          style.right="{100.0 - percent(sight, @ruler.high)}%"
        ></div>
      }
    </div>
    end = percent(sight, snap(sight.far()))
    <div
      class="thumbs"
      style.width="{end}%"
      style.--before="{percent(sight, @ruler.low)}cqw"
      style.--length="{percent(sight, @ruler.high) - percent(sight, @ruler.low)}cqw"
      style.--after="{end - percent(sight, @ruler.high)}cqw"
      on.mount={document.on_scroll(_ => @last_scroll = Clock.monotonic())}
      on.pointerdown={land(event)}
      on.pointerup={leave(event)}
      on.pointercancel={begin_scroll(event)}
      on.input={if @is_scrolling { put_back() }}
      on.touchend={@is_scrolling = false}
      on.touchcancel={@is_scrolling = false}
    >
      <Slider
        aria-label="Ruler"
        low_label="Start of the shadow"
        high_label="Tip of the shadow"
        min={snap(sight.near())}
        max={snap(sight.far())}
        step={notch}
        value={edit @ruler}
        on.change={if @ruler != @laid { keep() }}
      />
    </div>
    <SideView sight={sight} reading={@reading} estimate={@estimate}/>
    <p id="reading" role="status">
      if @reading is some(taken) and @estimate is some(given) {
        "A shadow of {(F64(taken.tip - taken.start) / 100.0).to_fixed(1)} m, so it stands "
        <strong>"{given.label()} tall"</strong>
      } else if @reading is not none {
        "That isn't this contact's shadow. Lay the ruler again, or tow past from another side."
      } else {
        "Drag along the dotted line, from the start of the shadow to its tip."
      }
    </p>
  </div>
}

fn resting_ruler(sight: Look, saved: Reading?) -> Range {
  middle = snap(min(sight.range, sight.far()))
  if saved is some(taken) {
    Range { low: taken.start, high: taken.tip }
  } else {
    Range { low: middle, high: middle }
  }
}

fn range_under(sight: Look, event: PointerEvent) -> Int {
  snap((sight.near() + event.x / event.width * look.width).clamp(sight.near(), sight.far()))
}

// How far across the picture a range is.
fn percent(sight: Look, range: Int) -> F64 { (F64(range) - sight.near() * 100.0) / look.width }

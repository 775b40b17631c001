// One pass's picture of a contact, with a ruler to lay over its shadow.
import extra/gestures
import widgets/range_slider { Range, Slider }
import ./expedition
import ./finds
import ./logbook { Reading }
import ./look { Look }
import ./pixels { Pixels }
import ./ruler { notch, snap }
import ./scroll_guard { ScrollGuard }
import ./side_view { SideView }

// `saved` is the contact's reading on this pass. `on.grab` is called as the ruler is taken up.
pub view CloseUp(thing: Size, pass: Size, sight: Look, saved: Reading?, on.grab) {
  // These are in centimeters from beneath the sonar. `laid` is where the ruler was last put down,
  // whether or not it counted there.
  var ruler = resting_ruler(sight, saved)
  var laid = resting_ruler(sight, saved)

  // These are for a drag on the picture, and the anchor is where it began.
  var pointers = gestures.Pointers.new()
  var anchor: Int? = none

  live bottom = finds.seabed_during(pass, expedition.log, expedition.bottom)
  live echoes = sight.picture(@bottom)
  live reading: Reading? = if @ruler.low == @ruler.high {
    none
  } else {
    Reading { pass, start: u16(@ruler.low), tip: u16(@ruler.high) }
  }

  live estimate = if @reading is some(taken) { sight.estimate(taken, @bottom) } else { none }

  // Another tab may take a reading too.
  task follow_saved {
    restart on saved

    @laid = resting_ruler(sight, saved)
    put_back()
  }

  // A ruler that doesn't count isn't saved, but stays put, so that the sliders can walk on.
  fn keep() {
    (@anchor, @laid) = (none, @ruler)
    if @reading is some(taken) and @estimate is not none { expedition.measure(thing, taken) }
  }

  fn put_back() { (@anchor, @ruler) = (none, @laid) }

  // A second finger calls the drag off.
  fn press_picture(event: PointerEvent) {
    if event.button != 0 { return }
    @pointers.press(event)
    if @pointers.count() == 1 { @anchor = range_under(sight, event) } else { put_back() }
  }

  fn drag_on_picture(event: PointerEvent) {
    if @pointers.move(event) is none { return }
    from = @anchor else return
    to = range_under(sight, event)
    @ruler = Range { low: min(from, to), high: max(from, to) }
  }

  fn lift_from_picture(event: PointerEvent) {
    is_tap = @pointers.lift(event)
    if is_tap or @anchor is none or @reading is none { put_back() } else { keep() }
  }

  fn cancel_on_picture(event: PointerEvent) {
    @pointers.cancel(event)
    put_back()
  }

  <div class="study" on.pointerdown={on.grab()} on.focusin={on.grab()}>
    <div
      class="close-up"
      on.pointerdown={press_picture(event)}
      on.pointermove={drag_on_picture(event)}
      on.pointerup={lift_from_picture(event)}
      on.pointercancel={cancel_on_picture(event)}
    >
      <Pixels pixels={@echoes} label="Close-up, with the sonar to the left"/>
      <span class="sonar">"◂ sonar, {sight.range.to_fixed(0)} m"</span>
      <span class="scale" style.width="{200.0 / look.width}%">"2 m"</span>
      <div class="guide" style.top="{sight.guide() * 100.0}%"></div>
      if @reading is not none {
        <div
          class="ruler"
          style.top="{sight.guide() * 100.0}%"
          style.left="{percent(sight, @ruler.low)}%"
          style.right="{100.0 - percent(sight, @ruler.high)}%"
        ></div>
      }
    </div>
    end = percent(sight, snap(sight.far()))
    <ScrollGuard
      class="thumbs"
      style.width="{end}%"
      style.--before="{percent(sight, @ruler.low)}cqw"
      style.--length="{percent(sight, @ruler.high) - percent(sight, @ruler.low)}cqw"
      style.--after="{end - percent(sight, @ruler.high)}cqw"
      on.stray={put_back()}
    >
      <Slider
        aria-label="Ruler"
        low_label="Start of the shadow"
        high_label="Tip of the shadow"
        min={snap(sight.near())}
        max={snap(sight.far())}
        step={notch}
        value={edit @ruler}
        on.change={if @ruler != @laid { keep() }}
      />
    </ScrollGuard>
    <SideView sight={sight} reading={@reading} estimate={@estimate}/>
    <p id="reading" role="status">
      if @reading is some(taken) and @estimate is some(given) {
        "A shadow of {(F64(taken.tip - taken.start) / 100.0).to_fixed(1)} m, so it stands "
        <strong>"{given.label()} tall"</strong>
      } else if @reading is not none {
        "That isn't this contact's shadow. Lay the ruler again, or tow past from another side."
      } else {
        "Drag along the dotted line, from the start of the shadow to its tip."
      }
    </p>
  </div>
}

fn resting_ruler(sight: Look, saved: Reading?) -> Range {
  middle = snap(min(sight.range, sight.far()))
  if saved is some(taken) {
    Range { low: taken.start, high: taken.tip }
  } else {
    Range { low: middle, high: middle }
  }
}

fn range_under(sight: Look, event: PointerEvent) -> Int {
  snap((sight.near() + event.x / event.width * look.width).clamp(sight.near(), sight.far()))
}

// How far across the picture a range is.
fn percent(sight: Look, range: Int) -> F64 { (F64(range) - sight.near() * 100.0) / look.width }

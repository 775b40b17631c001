// What the pointer and the keys do on the map: plot passes, pick echoes, and pan and zoom.
import extra/gestures { Motion }
import extra/zoomable/zoom { Extent }
import widgets/toasts
import ./desk
import ./expedition
import ./lens { Lens }
import ./pass { Pass, Tow, Waypoint }
import ./plane { Point, point }
import ./search

pub const closest_zoom = 4.0

// A drag that's shorter than this many pixels is a slip of the hand, and costs nothing.
const shortest_drag = 20.0

// A click may miss a thing by this many pixels.
const pointing_slack = 14.0

// What a drag with one finger or the main button does.
pub table Tool | label: Str {
  tow          | "Tow"
  pan          | "Pan"
}

// The keys steer a cross, which stands in for the pointer. `start` is where a line has been begun.
type Gesture =
  | idle
  | plotting(from: Point, to: Point)
  | panning
  | steering(start: Point?, at: Point)

pub var camera = Lens { width: 960.0 }
pub var tool = Tool.tow
pub var tow = Tow.low

var pointers = gestures.Pointers.new()
var gesture = Gesture.idle

// The pass that would be towed if the pointer were let go now, or Enter were pressed.
pub live plotted: Pass? = match @gesture {
  :plotting(from, to) if is_deliberate(from, to) => affordable(from, to)
  :steering(some(from), to) => affordable(from, to)
  else => none
}

pub live cross: Point? = if @gesture is :steering(_, at) { at } else { none }

pub live search_line = search.next_line(expedition.log.passes, @tow, expedition.log.meters_left())

// A search may end in the middle of a drag, and then the map never hears the pointer lift.
task begin_search {
  restart on expedition.site, expedition.log.is_closed

  @pointers = gestures.Pointers.new()
  drop_gesture()
  zoom_by(0.0)
}

fn affordable(from: Point, to: Point) -> Pass? {
  Pass.between(from, to, @tow)?.limited_to(expedition.log.meters_left())
}

fn is_deliberate(from: Point, to: Point) -> Bool {
  (to - from).length() * @camera.pixels_per_meter() >= shortest_drag
}

pub fn choose_tool(chosen: Tool) { @tool = chosen }
pub fn choose_tow(chosen: Tow) { @tow = chosen }
pub fn resize(width: F64) { @camera.width = max(width, 1.0) }

// The second half of a double click would tow another whole line.
pub fn tow_search_line(event: PointerEvent) {
  if event.click_count < 2 { expedition.tow_search_line(@tow) }
}

// A browser gives the map a finger or a pen that lands just outside it.
fn is_near_miss(event: PointerEvent) -> Bool {
  (event.touch or event.pen)
    and not (0.0 <= event.x <= event.width and 0.0 <= event.y <= event.height)
}

pub fn press(event: PointerEvent) {
  @pointers.press(event)
  if is_near_miss(event) and @pointers.count() == 1 { return drop_gesture() }
  place = @camera.place(event.x, event.y)
  is_plotting = @tool == :tow and event.button == 0 and not event.shift and @pointers.count() == 1
  @gesture = if is_plotting { :plotting(place, place) } else { :panning }
}

pub fn move(event: PointerEvent) {
  motion = @pointers.move(event) else return
  match @gesture {
    :plotting(from, _) => @gesture = :plotting(from, @camera.place(event.x, event.y))
    :panning => follow(motion)
    :idle | :steering(_, _) => {}
  }
}

pub fn lift(event: PointerEvent) {
  if @pointers.lift(event) {
    if @gesture != :idle and event.button == 0 { point_at(@camera.place(event.x, event.y)) }
  } else if @gesture is :plotting(from, to) and is_deliberate(from, to) {
    tow_plotted()
  }

  @gesture = :idle
}

fn point_at(place: Point) {
  desk.point_at(place, pointing_slack / @camera.pixels_per_meter())
}

fn tow_plotted() {
  if @plotted is some(line) {
    expedition.tow(line)
  } else if expedition.log.meters_left() == 0 {
    advice = if expedition.refusal(:towing) is none { "Buy more, or choose" } else { "Choose" }
    toasts.show("There's no towing left. {advice} your dives from what you've seen.")
  }
}

pub fn cancel(event: PointerEvent) {
  @pointers.cancel(event)
  drop_gesture()
}

pub fn drop_gesture() { @gesture = :idle }

pub fn press_key(event: KeyEvent) {
  if event.key == "Enter" and not event.repeat { return press_enter() }
  motion = gestures.key(event, @camera.width, @camera.height()) else return
  event.prevent_default()
  follow(motion)
  if @gesture is :steering(start, at) {
    // An arrow slides the map one way, so the cross goes the other, and the map then centers on it.
    step = point(motion.dx, motion.dy).normalize_or_zero() * (if event.shift { 1.0 } else { 5.0 })
    next = Waypoint.nearest(at - step).point()
    @gesture = :steering(start, next)
    slide = @camera.middle() - @camera.pixel(next)
    follow(Motion { x: 0.0, y: 0.0, dx: slide.x, dy: slide.y })
  }
}

// Enter brings up the cross, begins a line at it, and ends that. Ending it on the spot is a click.
fn press_enter() {
  match @gesture {
    :idle => {
      place = @camera.place(@camera.middle().x, @camera.middle().y)
      @gesture = :steering(none, Waypoint.nearest(place).point())
    }
    :steering(none, at) => @gesture = :steering(at, at)
    :steering(some(start), at) => {
      if start == at { point_at(at) } else { tow_plotted() }
      drop_gesture()
    }
    :plotting(_, _) | :panning => {}
  }
}

pub fn follow(motion: Motion) {
  (width, height) = (@camera.width, @camera.height())
  @camera.zoom.follow(motion, Extent(width, width), Extent(height, height), closest_zoom)
}

pub fn zoom_by(scale: F64) {
  follow(Motion { x: @camera.middle().x, y: @camera.middle().y, scale })
}

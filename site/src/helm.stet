// What the pointer does on the map: it plots passes, picks echoes, and pans and zooms.
import extra/gestures { Motion }
import extra/zoomable/zoom { Extent }
import widgets/toasts
import ./desk
import ./expedition
import ./lens { Lens }
import ./pass { Pass, Tow }
import ./plane { Point }
import ./search

pub const closest_zoom = 4.0

// A drag that's shorter than this many pixels is a slip of the hand, and costs nothing.
const shortest_drag = 20.0

// A click may miss a thing by this many pixels.
const pointing_slack = 14.0

// What a drag with one finger or the main button does.
pub table Tool | label: Str {
  tow          | "Tow"
  pan          | "Pan"
}

type Gesture = idle | plotting(from: Point, to: Point) | panning

pub var camera = Lens { width: 960.0 }
pub var tool = Tool.tow
pub var tow = Tow.low

var pointers = gestures.Pointers.new()
var gesture = Gesture.idle

// The pass that would be towed if the pointer were let go now.
pub live plotted: Pass? = match @gesture {
  :plotting(from, to) if is_deliberate(from, to) =>
    Pass.between(from, to, @tow)?.limited_to(expedition.log.meters_left())
  else => none
}

pub live search_line = search.next_line(expedition.log.passes, @tow, expedition.log.meters_left())

// A search may end in the middle of a drag, and then the map never hears the pointer lift.
task begin_search {
  restart on expedition.site, expedition.log.is_closed

  @pointers = gestures.Pointers.new()
  drop_gesture()
  zoom_by(0.0)
}

fn is_deliberate(from: Point, to: Point) -> Bool {
  (to - from).length() * @camera.pixels_per_meter() >= shortest_drag
}

pub fn choose_tool(chosen: Tool) { @tool = chosen }
pub fn choose_tow(chosen: Tow) { @tow = chosen }
pub fn resize(width: F64) { @camera.width = max(width, 1.0) }

// The second half of a double click would spend a fifth of the allowance.
pub fn tow_search_line(event: PointerEvent) {
  if event.click_count < 2 and @search_line is some(line) { expedition.tow(line) }
}

pub fn press(event: PointerEvent) {
  @pointers.press(event)
  place = @camera.place(event.x, event.y)
  is_plotting = @tool == :tow and event.button == 0 and not event.shift and @pointers.count() == 1
  @gesture = if is_plotting { :plotting(place, place) } else { :panning }
}

pub fn move(event: PointerEvent) {
  motion = @pointers.move(event) else return
  match @gesture {
    :plotting(from, _) => @gesture = :plotting(from, @camera.place(event.x, event.y))
    :panning => follow(motion)
    :idle => {}
  }
}

pub fn lift(event: PointerEvent) {
  if @pointers.lift(event) {
    if @gesture != :idle and event.button == 0 {
      desk.point_at(@camera.place(event.x, event.y), pointing_slack / @camera.pixels_per_meter())
    }
  } else if @plotted is some(line) {
    expedition.tow(line)
  } else if @gesture is :plotting(from, to)
      and is_deliberate(from, to)
      and expedition.log.meters_left() == 0 {
    toasts.show("There's no towing left. Choose your dives from what you've seen.")
  }

  @gesture = :idle
}

pub fn cancel(event: PointerEvent) {
  @pointers.cancel(event)
  drop_gesture()
}

pub fn drop_gesture() { @gesture = :idle }

pub fn press_key(event: KeyEvent) {
  motion = gestures.key(event, @camera.width, @camera.height()) else return
  event.prevent_default()
  follow(motion)
}

pub fn follow(motion: Motion) {
  (width, height) = (@camera.width, @camera.height())
  @camera.zoom.follow(motion, Extent(width, width), Extent(height, height), closest_zoom)
}

pub fn zoom_by(scale: F64) {
  follow(Motion { x: @camera.width / 2.0, y: @camera.height() / 2.0, scale })
}

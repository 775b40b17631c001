// Draws the map: the mosaic on a gridded sea, with the contacts and the boat over it.
import browser
import ./canvas { Pen, stroke_arrow, stroke_line, trace_circle, trace_path }
import ./contacts { Entry }
import ./finds
import ./lens { Lens }
import ./map_layout { Area }
import ./pass { Pass }
import ./plane { Point, point }
import ./sweep { Towing }

const sea = "#0a1e2b"
const signal = "#7fe7dc"
const chalk = "#cfe3ea"
const backing = "rgb(6 18 27 / 0.75)"
const wreck_name = "The wreck"
const label_font = "600 12px system-ui, sans-serif"

pub data Scene {
  lens: Lens,
  towing: Towing?,
  plotted: Pass?,
  cross: Point?,
  entries: List<Entry>,
  studied: Int?,
  wreck: Point?,
  current: Point,
}

pub fn draw(pen: Pen, scene: Scene, mosaic: OffscreenCanvas) {
  lens = scene.lens
  pen.font = label_font
  pen.text_baseline = :middle
  draw_sea(pen, lens)
  (corner, scale) = (lens.pixel(point(0.0, 0.0)), lens.pixels_per_meter())
  pen.image_smoothing_quality = :medium
  pen.draw_image(mosaic, corner.x, corner.y, plane.width * scale, plane.height * scale)

  size = tag_size(pen, wreck_name)
  label = scene.wreck.map(wreck => map_layout.wreck_label(lens, wreck, scene.current, size))
  if scene.wreck is some(wreck) { draw_arcs(pen, lens, wreck, scene.current) }
  if label is some(area) { draw_tag(pen, wreck_name, area.middle(), "#f2f6f7") }
  for entry in scene.entries {
    draw_contact(pen, lens, entry, entry.number == scene.studied)
  }

  if scene.towing is some(towing) {
    draw_beams(pen, lens, towing)
    draw_boat(pen, lens, towing)
  }

  if scene.plotted is some(pass) { draw_plotted(pen, lens, pass) }
  if scene.cross is some(place) { draw_cross(pen, lens.pixel(place)) }
  legends = map_layout.legends(lens, label)
  draw_scale_bar(pen, lens, legends.scale)
  draw_current(pen, scene.current, legends.current)
}

fn draw_sea(pen: Pen, lens: Lens) {
  pen.fill_style = sea
  pen.fill_rect(0, 0, lens.width, lens.height())
  pen.line_width = 1
  pen.stroke_style = "#16384a"
  for step in 1..12 {
    meters = F64(step) * 20.0
    stroke_line(pen, lens.pixel(point(meters, 0.0)), lens.pixel(point(meters, plane.height)))
    stroke_line(pen, lens.pixel(point(0.0, meters)), lens.pixel(point(plane.width, meters)))
  }
}

// Arcs show how far down the current from the wreck a place is.
fn draw_arcs(pen: Pen, lens: Lens, wreck: Point, current: Point) {
  (middle, angle) = (lens.pixel(wreck), current.y.atan2(current.x))
  pen.stroke_style = "rgb(255 255 255 / 0.7)"
  pen.fill_style = "#ffffff"
  pen.line_width = 1.3
  pen.text_align = :center
  pen.set_line_dash([4, 5])
  for meters in [30.0, 60.0, 90.0, 120.0] {
    radius = meters * lens.pixels_per_meter()
    pen.begin_path()
    pen.arc(middle.x, middle.y, radius, angle - 0.42, angle + 0.42)
    pen.stroke()
    label = middle + plane.direction(angle + 0.42 + 20.0 / radius) * radius
    pen.fill_text("{meters} m", label.x, label.y)
  }

  pen.set_line_dash([])
}

fn draw_contact(pen: Pen, lens: Lens, entry: Entry, is_studied: Bool) {
  color = match entry.found {
    some(:cargo(_)) => "#ffd95e"
    some(_) => "#aab6bd"
    none => if is_studied { "#ffffff" } else { signal }
  }

  (middle, radius) = (lens.pixel(entry.at), max(2.6 * lens.pixels_per_meter(), 6.0))
  pen.stroke_style = color
  pen.line_width = if is_studied { 3.0 } else { 1.5 }
  trace_circle(pen, middle, radius)
  pen.stroke()

  // On a small map, numbers would cover the neighboring echoes.
  if not is_studied and lens.pixels_per_meter() < 6.0 { return }

  // The number goes below a contact that's at the top of the area.
  lift = if entry.at.y < 14.0 { -radius - 9.0 } else { radius + 9.0 }
  name = if entry.found is some(shape) and is_studied { " {finds.name(shape)}" } else { "" }
  draw_tag(pen, "{entry.number}{name}", middle - point(0.0, lift), color)
}

fn draw_plotted(pen: Pen, lens: Lens, pass: Pass) {
  pen.fill_style = "rgb(127 231 220 / 0.16)"
  pen.stroke_style = signal
  pen.line_width = 1
  trace_path(pen, pass.strip(0.0, pass.length()).map(corner => lens.pixel(corner)))
  pen.close_path()
  pen.fill()
  pen.stroke()
  pen.line_width = 2
  pen.set_line_dash([7, 6])
  stroke_line(pen, lens.pixel(pass.from.point()), lens.pixel(pass.to.point()))
  pen.set_line_dash([])
  middle = lens.pixel(pass.place(pass.length() / 2.0))
  draw_tag(pen, "{pass.meters()} m · {plane.bearing(pass.ahead())}", middle, signal)
}

fn draw_cross(pen: Pen, middle: Point) {
  for (color, width) in [(sea, 6.0), ("#ffffff", 2.0)] {
    pen.stroke_style = color
    pen.line_width = width
    for arm in [point(10.0, 0.0), point(0.0, 10.0)] { stroke_line(pen, middle - arm, middle + arm) }
  }
}

fn tag_size(pen: Pen, text: Str) -> Point { point(pen.measure_text(text).width + 10.0, 17.0) }

fn draw_tag(pen: Pen, text: Str, middle: Point, color: Str) {
  size = tag_size(pen, text)
  pen.fill_style = color
  pen.begin_path()
  pen.round_rect(middle.x - size.x / 2.0, middle.y - size.y / 2.0, size.x, size.y, 4)
  pen.fill()
  pen.fill_style = sea
  pen.text_align = :center
  pen.fill_text(text, middle.x, middle.y + 0.5)
}

// The newest pings glow, and fade astern.
fn draw_beams(pen: Pen, lens: Lens, towing: Towing) {
  Towing { pass, along } = towing
  (front, back) = (lens.pixel(pass.place(along)), lens.pixel(pass.place(along - 7.0)))
  glow = pen.create_linear_gradient(front.x, front.y, back.x, back.y)
  glow.add_color_stop(0, "rgb(255 244 200 / 0.55)")
  glow.add_color_stop(1, "rgb(255 244 200 / 0)")
  corners = pass.strip(max(along - 7.0, 0.0), along).map(corner => lens.pixel(corner))
  pen.fill_style = glow
  trace_path(pen, corners)
  pen.fill()
  pen.stroke_style = signal
  pen.line_width = 2
  stroke_line(pen, corners[0], corners[1])
}

// The boat's outlines, in meters ahead of the sonar and to starboard of it.
const deck = [
  (9.0, -1.5), (15.0, -1.7), (17.5, -1.1), (19.5, 0.0), (17.5, 1.1), (15.0, 1.7), (9.0, 1.5),
]

const wheelhouse = [(12.5, -1.0), (15.8, -0.9), (15.8, 0.9), (12.5, 1.0)]

fn draw_boat(pen: Pen, lens: Lens, towing: Towing) {
  Towing { pass, along } = towing
  pen.stroke_style = "#dcecf2"
  pen.line_width = 1
  stroke_line(pen, lens.pixel(pass.place(along)), lens.pixel(pass.place(along + deck[0].0)))
  pen.fill_style = signal
  trace_circle(pen, lens.pixel(pass.place(along)), 3.5)
  pen.fill()
  for (outline, color) in [(deck[..], "#f2f6f7"), (wheelhouse[..], "#e2593c")] {
    pen.fill_style = color
    trace_path(pen, outline.map(((ahead, aside)) => lens.pixel(pass.place(along + ahead, aside))))
    pen.fill()
  }
}

fn draw_backing(pen: Pen, legend: Area) {
  pen.fill_style = backing
  pen.fill_rect(legend.corner.x, legend.corner.y, legend.size.x, legend.size.y)
}

fn draw_scale_bar(pen: Pen, lens: Lens, legend: Area) {
  meters = map_layout.scale_meters(lens)
  start = legend.corner + point(8.0, 10.0)
  end = start + point(F64(meters) * lens.pixels_per_meter(), 0.0)
  draw_backing(pen, legend)
  pen.stroke_style = chalk
  pen.line_width = 3
  stroke_line(pen, start, end)
  write_beside(pen, "{meters} m", end)
}

fn draw_current(pen: Pen, current: Point, legend: Area) {
  middle = legend.corner + point(13.0, 13.0)
  draw_backing(pen, legend)
  pen.stroke_style = signal
  pen.line_width = 2
  stroke_arrow(pen, middle - current * 8.0, middle + current * 8.0, 6.0)
  write_beside(pen, "Current", middle + point(8.0, 0.0))
}

fn write_beside(pen: Pen, text: Str, spot: Point) {
  pen.fill_style = chalk
  pen.text_align = :left
  pen.fill_text(text, spot.x + 7.0, spot.y)
}

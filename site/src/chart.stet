// The chart of an expedition: where the sonar went, what was raised, and what was missed.
import browser
import ./canvas { Pen, stroke_arrow, stroke_line, trace_circle, trace_path }
import ./cargo { drift }
import ./chart_paper { faint_ink, ink, locate, pixels_per_meter, red_ink, write }
import ./finds
import ./logbook { Logbook }
import ./pass { Pass }
import ./plane { Point, direction, point }
import ./portrait
import ./seabed { Seabed, Thing }
import ./shapes { Shape }
import ./ship

const blue_ink = "#2f6272"

pub fn draw(pen: Pen, log: Logbook, seabed: Seabed) {
  chart_paper.lay_sheet(pen)
  draw_title(pen, log, seabed)

  pen.save()
  chart_paper.trace_area(pen, 0.0)
  pen.clip()
  for pass in log.passes { draw_pass(pen, pass) }
  for thing in seabed.things { draw_thing(pen, thing) }
  chart_paper.draw_compass_rose(pen, locate(emptiest_corner(seabed)))
  draw_trail(pen, seabed)
  pen.restore()

  dived = log.dives.filter_map(dive => seabed.things.get(dive.thing))
  for index, thing in dived {
    draw_medal(pen, index + 1, thing.shape, locate(thing.at))
    x = chart_paper.width / 2.0 + (F64(index) - F64(dived.size - 1) / 2.0) * 250.0
    draw_find(pen, index + 1, thing.shape, point(x, 1034.0))
  }
}

fn draw_title(pen: Pen, log: Logbook, seabed: Seabed) {
  middle = chart_paper.width / 2.0
  haul = finds.haul(log, seabed)
  facts: List<Text> = [
    "Lost in {ship.year_lost(log.site)}",
    "surveyed in {log.passes.size.with_noun("pass", "passes")}",
    "{haul.with_commas()} doubloons raised",
  ]

  write(pen, "The Wreck of the {ship.name(log.site)}", point(middle, 44.0), "bold 42px")
  write(pen, facts.join("  ·  "), point(middle, 83.0), "italic 21px")
  legend = ["× gold still below", "○ other cargo", "+ rock", "- - - sonar pass"]
  write(pen, legend.join("        "), point(middle, 958.0), "italic 20px")
}

// The corner that's furthest from the wreck, her cargo and the reefs.
fn emptiest_corner(seabed: Seabed) -> Point {
  corners = [point(22.0, 24.0), point(218.0, 24.0), point(22.0, 140.0), point(218.0, 140.0)]
  landmarks = seabed.things.filter(it => it.shape is :hull | :cargo(_) | :reef(_))
  corners.max_by(corner => landmarks.map(it => (it.at - corner).length()).min() else F64.infinity())
    else panic("there are four corners")
}

fn draw_pass(pen: Pen, pass: Pass) {
  pen.fill_style = "rgb(70 140 150 / 0.09)"
  trace_path(pen, pass.strip(0.0, pass.length()).map(locate))
  pen.fill()
  pen.stroke_style = "rgb(47 98 114 / 0.6)"
  pen.line_width = 1.2
  pen.set_line_dash([9, 7])
  stroke_line(pen, locate(pass.from.point()), locate(pass.to.point()))
  pen.set_line_dash([])
}

// An arc for each kind of cargo shows how the current sorted them.
fn draw_trail(pen: Pen, seabed: Seabed) {
  (wreck, current) = (locate(seabed.sinking_point), seabed.current)
  angle = current.y.atan2(current.x)

  // The labels go on whichever side of the trail has more room.
  side = 1.0.copysign(current.cross(plane.middle - seabed.sinking_point))
  aside = current.perpendicular() * side
  pen.stroke_style = faint_ink
  pen.line_width = 1
  for lot in seabed.manifest.lots {
    radius = F64(drift(lot.weight)) / 10.0 * pixels_per_meter
    pen.begin_path()
    pen.arc(wreck.x, wreck.y, radius, angle - 0.4, angle + 0.4)
    pen.stroke()
    label = wreck + direction(angle + 0.4 * side) * radius + aside * 84.0
    text = "{lot.cargo.label}, {lot.weight.with_commas()} kg"
    write_along(pen, text, label, aside, ink)
  }

  beside = direction(angle - 0.52 * side)
  pen.stroke_style = blue_ink
  pen.line_width = 2.5
  middle = wreck + beside * 230.0 - aside * 20.0
  stroke_arrow(pen, middle - current * 70.0, middle + current * 70.0, 14.0)
  write_along(pen, "the current", middle - aside * 18.0, current, blue_ink)
}

// Writes parallel to an arrow, whichever way round is upright.
fn write_along(pen: Pen, text: Str, middle: Point, way: Point, color: Str) {
  pen.save()
  pen.translate(middle.x, middle.y)
  pen.rotate((way.y / way.x).atan())
  write(pen, text, point(0.0, 0.0), "italic 19px", color: color)
  pen.restore()
}

fn draw_thing(pen: Pen, thing: Thing) {
  spot = locate(thing.at)
  match thing.shape {
    :hull => stipple(pen, thing, 0.1, 0.38, ink)
    :reef(_) => stipple(pen, thing, 0.7, 0.15, faint_ink)
    :boulder(_) | :block(_) => draw_cross(pen, spot, point(4.5, 0.0), faint_ink)
    :cargo(:gold) => draw_cross(pen, spot, point(7.0, 7.0), red_ink)
    :cargo(_) => {
      pen.stroke_style = ink
      pen.line_width = 1.8
      trace_circle(pen, spot, 5.5)
      pen.stroke()
    }
  }
}

// Puts a dot every `spacing` meters, wherever the thing stands higher than `above`.
fn stipple(pen: Pen, thing: Thing, spacing: F64, above: F64, color: Str) {
  pen.fill_style = color
  steps = (thing.shape.radius() / spacing).to_int_clamped()
  for row in -steps..=steps {
    for column in -steps..=steps {
      place = thing.at + point(F64(column) + F64(row % 2) / 2.0, F64(row)) * spacing
      height = thing.height_at(place)
      if height <= above { continue }
      size = spacing * pixels_per_meter * min(0.3 + 0.4 * height, 1.0) + 0.3
      pen.fill_rect(locate(place).x, locate(place).y, size, size)
    }
  }
}

fn draw_cross(pen: Pen, middle: Point, arm: Point, color: Str) {
  pen.stroke_style = color
  pen.line_width = arm.length() / 3.0
  stroke_line(pen, middle - arm, middle + arm)
  stroke_line(pen, middle - arm.perpendicular(), middle + arm.perpendicular())
}

// A dive's number, on gold if it raised anything and on gray if it didn't.
fn draw_medal(pen: Pen, number: Int, shape: Shape, middle: Point) {
  pen.fill_style = if shape is :cargo(_) { "#f0b93a" } else { "#b9b9b9" }
  pen.stroke_style = ink
  pen.line_width = 2
  trace_circle(pen, middle, 14.0)
  pen.fill()
  pen.stroke()
  write(pen, "{number}", middle + point(0.0, 1.0), "bold 19px")
}

fn draw_find(pen: Pen, number: Int, shape: Shape, middle: Point) {
  pen.draw_image(
    canvas.sheet_of(portrait.draw(shape, 240)),
    middle.x - 128.0,
    middle.y - 52.0,
    128,
    96,
  )
  draw_medal(pen, number, shape, middle + point(56.0, -30.0))
  write(pen, finds.name(shape), middle + point(56.0, 2.0), "bold 21px")
  write(pen, finds.worth(shape).with_commas(), middle + point(56.0, 26.0), "italic 20px")
}

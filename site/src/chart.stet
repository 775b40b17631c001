// The chart of an expedition: where the sonar went, what was raised, and what was missed.
import browser
import ./canvas { Pen, stroke_arrow, stroke_line, trace_circle, trace_path }
import ./chart_layout { Label }
import ./chart_paper { faint_ink, ink, locate, pixels_per_meter, red_ink, write }
import ./finds
import ./logbook { Logbook }
import ./pass { Pass }
import ./plane { Point, point }
import ./portrait
import ./seabed { Seabed, Thing }
import ./shapes { Shape }
import ./ship

const blue_ink = "#2f6272"

pub fn draw(pen: Pen, log: Logbook, seabed: Seabed) {
  chart_paper.lay_sheet(pen)
  draw_title(pen, log, seabed)

  pen.save()
  chart_paper.trace_area(pen, 0.0)
  pen.clip()
  (weights, current) = (chart_layout.weight_labels(seabed), chart_layout.current_label(seabed))
  labels = weights + [current]
  for pass in log.passes { draw_pass(pen, pass) }
  draw_trail(pen, seabed)
  for thing in seabed.things { draw_thing(pen, thing, labels) }
  chart_paper.draw_compass_rose(pen, locate(emptiest_corner(seabed, labels)))
  for label in weights { write_label(pen, label, ink) }
  write_label(pen, current, blue_ink)
  pen.restore()

  dived = log.dives.filter_map(dive => seabed.things.get(dive.thing))
  for index, thing in dived {
    draw_medal(pen, index + 1, thing.shape, locate(thing.at))
    x = chart_paper.width / 2.0 + (F64(index) - F64(dived.size - 1) / 2.0) * 250.0
    draw_find(pen, index + 1, thing.shape, point(x, 1034.0))
  }
}

fn draw_title(pen: Pen, log: Logbook, seabed: Seabed) {
  middle = chart_paper.width / 2.0
  haul = finds.haul(log, seabed)
  facts: List<Text> = [
    "Lost in {ship.year_lost(log.site)}",
    "surveyed in {log.passes.size.with_noun("pass", "passes")}",
    "{haul.with_commas()} doubloons raised",
  ]

  write(pen, "The Wreck of the {ship.name(log.site)}", point(middle, 44.0), "bold 42px")
  write(pen, facts.join("  ·  "), point(middle, 83.0), "italic 21px")
  legend = ["× gold still below", "○ other cargo", "+ rock", "- - - sonar pass"]
  write(pen, legend.join("        "), point(middle, 958.0), "italic 20px")
}

// The corner that's furthest from the wreck, her cargo, the reefs and the labels.
fn emptiest_corner(seabed: Seabed, labels: [Label]) -> Point {
  corners = [point(22.0, 24.0), point(218.0, 24.0), point(22.0, 140.0), point(218.0, 140.0)]
  landmarks = seabed.things.filter(it => it.shape is :hull | :cargo(_) | :reef(_)).map(it => it.at)
    + labels.map(it => it.middle)
  corners.max_by(corner => landmarks.map(it => (it - corner).length()).min() else F64.infinity())
    else panic("there are four corners")
}

fn draw_pass(pen: Pen, pass: Pass) {
  pen.fill_style = "rgb(70 140 150 / 0.09)"
  trace_path(pen, pass.strip(0.0, pass.length()).map(locate))
  pen.fill()
  pen.stroke_style = "rgb(47 98 114 / 0.6)"
  pen.line_width = 1.2
  pen.set_line_dash([9, 7])
  stroke_line(pen, locate(pass.from.point()), locate(pass.to.point()))
  pen.set_line_dash([])
}

// An arc for each kind of cargo shows how the current sorted them.
fn draw_trail(pen: Pen, seabed: Seabed) {
  pen.stroke_style = faint_ink
  pen.line_width = 1
  for lot in seabed.manifest.lots {
    trace_path(pen, chart_layout.arc(seabed, lot.cargo).map(locate))
    pen.stroke()
  }

  (tail, head) = chart_layout.current_arrow(seabed)
  pen.stroke_style = blue_ink
  pen.line_width = 2.5
  stroke_arrow(pen, locate(tail), locate(head), 14.0)
}

// The words go whichever way round is upright.
fn write_label(pen: Pen, label: Label, color: Str) {
  pen.save()
  pen.translate(locate(label.middle).x, locate(label.middle).y)
  pen.rotate((label.way.y / label.way.x).atan())
  write(pen, label.text, point(0.0, 0.0), "italic 19px", color: color)
  pen.restore()
}

// A reef is left blank where it's under a label.
fn draw_thing(pen: Pen, thing: Thing, labels: [Label]) {
  spot = locate(thing.at)
  match thing.shape {
    :hull => stipple(pen, thing, 0.1, 0.38, ink, [])
    :reef(_) => stipple(pen, thing, 0.7, 0.15, faint_ink, labels)
    :boulder(_) | :block(_) => draw_cross(pen, spot, point(4.5, 0.0), faint_ink)
    :cargo(:gold) => draw_cross(pen, spot, point(7.0, 7.0), red_ink)
    :cargo(_) => {
      pen.stroke_style = ink
      pen.line_width = 1.8
      trace_circle(pen, spot, 5.5)
      pen.stroke()
    }
  }
}

// Puts a dot every `spacing` meters, wherever the thing stands higher than `above`.
fn stipple(pen: Pen, thing: Thing, spacing: F64, above: F64, color: Str, blanks: [Label]) {
  pen.fill_style = color
  steps = (thing.shape.radius() / spacing).to_int_clamped()
  for row in -steps..=steps {
    for column in -steps..=steps {
      place = thing.at + point(F64(column) + F64(row % 2) / 2.0, F64(row)) * spacing
      height = thing.height_at(place)
      if height <= above or blanks.any(it => it.covers(place)) { continue }
      size = spacing * pixels_per_meter * min(0.3 + 0.4 * height, 1.0) + 0.3
      pen.fill_rect(locate(place).x, locate(place).y, size, size)
    }
  }
}

fn draw_cross(pen: Pen, middle: Point, arm: Point, color: Str) {
  pen.stroke_style = color
  pen.line_width = arm.length() / 3.0
  stroke_line(pen, middle - arm, middle + arm)
  stroke_line(pen, middle - arm.perpendicular(), middle + arm.perpendicular())
}

// A dive's number, on gold if it raised anything and on gray if it didn't.
fn draw_medal(pen: Pen, number: Int, shape: Shape, middle: Point) {
  pen.fill_style = if shape is :cargo(_) { "#f0b93a" } else { "#b9b9b9" }
  pen.stroke_style = ink
  pen.line_width = 2
  trace_circle(pen, middle, 14.0)
  pen.fill()
  pen.stroke()
  write(pen, "{number}", middle + point(0.0, 1.0), "bold 19px")
}

fn draw_find(pen: Pen, number: Int, shape: Shape, middle: Point) {
  pen.draw_image(
    canvas.sheet_of(portrait.draw(shape, 240)),
    middle.x - 128.0,
    middle.y - 52.0,
    128,
    96,
  )
  draw_medal(pen, number, shape, middle + point(56.0, -30.0))
  write(pen, finds.name(shape), middle + point(56.0, 2.0), "bold 21px")
  write(pen, finds.worth(shape).with_commas(), middle + point(56.0, 26.0), "italic 20px")
}

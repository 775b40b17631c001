// Where the chart's arcs and their labels go. Everything here is in meters on the seabed.
import ./cargo { Cargo }
import ./plane { Point, direction, ease, point }
import ./seabed { Seabed }

// An arc runs this many radians to each side of the current, in steps of a two-hundredth.
const half_sweep = 0.4
const steps_each_way = 80

// A label's letters are about this wide and high, with some room around them.
const letter_width = 1.8
const letter_height = 4.8

// `way` is an arrow 1 long, which the words run along.
pub data Label { text: Text, middle: Point, way: Point }

fn length_of(text: Str) -> F64 { F64(text.size + 1) * letter_width }

fn Label.half_size(self) -> Point { point(length_of(@text), letter_height) / 2.0 }

// How far a label reaches from its middle in a direction.
fn Label.reach(self, toward: Point) -> F64 {
  @way.dot(toward).abs() * @half_size().x + @way.cross(toward).abs() * @half_size().y
}

fn Label.overlaps(self, other: Label) -> Bool {
  [@way, @way.perpendicular()].all(axis => {
    (other.middle - @middle).dot(axis).abs() < @reach(axis) + other.reach(axis)
  })
}

pub fn Label.covers(self, place: Point) -> Bool {
  offset = place - @middle
  offset.dot(@way).abs() < @half_size().x and offset.cross(@way).abs() < @half_size().y
}

// A label that would run off the chart is moved just far enough to stay on it.
fn Label.new(text: Str, middle: Point, way: Point) -> Label {
  label = Label { text, middle, way }
  reach = point(label.reach(point(1.0, 0.0)), label.reach(point(0.0, 1.0)))
  Label { ..label, middle: middle.max(reach).min(point(plane.width, plane.height) - reach) }
}

// Chance puts each piece of a kind at its own distance from the hull, so the arc bends to pass
// through them all. It ends on the side where its label goes.
pub fn arc(seabed: Seabed, cargo: Cargo) -> List<Point> {
  pieces = seabed.things
    .filter(it => it.shape == :cargo(cargo))
    .map(it => {
      offset = it.at - seabed.sinking_point
      (seabed.current.cross(offset).atan2(seabed.current.dot(offset)), offset.length())
    })
    .sorted_by(it => it.0)

  List.filled_by(2 * steps_each_way + 1, step => {
    angle = half_sweep * label_side(seabed) * F64(step - steps_each_way) / F64(steps_each_way)
    var radius = pieces[0].1
    for next in 1..pieces.size {
      (from, to) = (pieces[next - 1], pieces[next])
      radius += (to.1 - from.1) * ease(from.0, to.0, angle)
    }

    seabed.sinking_point + seabed.current.rotate(direction(angle)) * radius
  })
}

// The labels go on whichever side of the trail has more room.
fn label_side(seabed: Seabed) -> F64 {
  1.0.copysign(seabed.current.cross(plane.middle - seabed.sinking_point))
}

fn toward_labels(seabed: Seabed) -> Point { seabed.current.perpendicular() * label_side(seabed) }

// Each label runs on from the end of its arc. Where the chart's edge would push it back onto the
// cargo or another label, it goes a line up or down, or else to the arc's other end.
pub fn weight_labels(seabed: Seabed) -> List<Label> {
  (aside, current) = (toward_labels(seabed), current_label(seabed))
  var labels = List<Label>()
  for lot in seabed.manifest.lots {
    text = "{lot.cargo.label}, {lot.weight.with_commas()} kg"
    (line, lead) = (arc(seabed, lot.cargo), aside * (length_of(text) / 2.0))
    (usual, shift) = (line[line.size - 1] + lead, seabed.current * letter_height)
    choices =
      [usual, usual + shift, usual - shift, line[0] - lead].map(it => Label(text, it, aside))
    clear = choices.first_where(label => {
      not seabed.things.any(it => it.shape is :cargo(_) and label.covers(it.at))
        and not current.overlaps(label)
        and not labels.any(it => it.overlaps(label))
    })

    labels.push(clear else choices[0])
  }

  labels
}

// This goes on the other side of the trail from the weights.
pub fn current_label(seabed: Seabed) -> Label {
  beside = seabed.current.rotate(direction(-0.52 * label_side(seabed)))
  middle = seabed.sinking_point + beside * 46.0 - toward_labels(seabed) * 7.6
  Label("the current", middle, seabed.current)
}

// The ends of the arrow that runs beside that label.
pub fn current_arrow(seabed: Seabed) -> (Point, Point) {
  middle = current_label(seabed).middle + toward_labels(seabed) * 3.6
  (middle - seabed.current * 14.0, middle + seabed.current * 14.0)
}

import extra/zoomable/zoom { Zoom }
import ./helpers { seabed_of }
import ./seabed

const size = point(78.0, 17.0)

fn are_apart(a: Area, b: Area) -> Bool {
  (a_end, b_end) = (a.corner + a.size, b.corner + b.size)
  a_end.x <= b.corner.x or b_end.x <= a.corner.x or a_end.y <= b.corner.y or b_end.y <= a.corner.y
}

fn is_on_map(area: Area, lens: Lens) -> Bool {
  end = area.corner + area.size
  min(area.corner.x, area.corner.y) >= 0.0 and max(end.x - lens.width, end.y - lens.height()) < 0.01
}

fn leaves_all_legible(lens: Lens, label: Area) -> Bool {
  Legends { current, scale } = legends(lens, label)
  are_apart(label, current)
    and are_apart(label, scale)
    and are_apart(current, scale)
    and is_on_map(current, lens)
    and is_on_map(scale, lens)
}

test "on every wreck, the label is all on the map, under no legend and over no chest" {
  set_time_limit(120s)
  for site in 1..=seabed.site_count {
    bottom = seabed_of(site)
    for width in [358.0, 828.0] {
      lens = Lens { width }
      label = wreck_label(lens, bottom.sinking_point, bottom.current, size)
      expect is_on_map(label, lens) and leaves_all_legible(lens, label)
      for chest in bottom.things.filter(it => it.shape is :cargo(:gold)) {
        expect are_apart(label, Area { corner: lens.pixel(chest.at), size: point(0.0, 0.0) })
      }
    }
  }
}

test "no legend covers the label, wherever a zoomed map is panned to" {
  lens = Lens { width: each(288.0, 358.0, 828.0), zoom: Zoom(scale: each(1.0, 2.0, 4.0)) }
  for x in -90..300 by 3 {
    for y in -20..570 {
      expect leaves_all_legible(lens, Area { corner: point(F64(x), F64(y)), size })
    }
  }
}

test "the legends stay in their corners unless the label is there" {
  lens = Lens { width: 360.0 }
  placed = legends(lens, each(none, some(Area { corner: point(99.0, 10.0), size })))
  expect (placed.current.corner, placed.scale.corner) == (point(8.0, 8.0), point(8.0, 212.0))
}

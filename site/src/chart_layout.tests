import ./seabed { Layout, SiteNumber, lay_out, site_count }

fn distance_to_line(place: Point, line: [Point]) -> F64 {
  var least = F64.infinity()
  for next in 1..line.size {
    (from, along) = (line[next - 1], line[next] - line[next - 1])
    share = ((place - from).dot(along) / along.dot(along)).clamp(0.0, 1.0)
    least = min(least, (from + along * share - place).length())
  }

  least
}

// A pixel of the chart is 20 cm.
test "each weight's arc runs through every one of its pieces" (site: SiteNumber, layout: Layout) {
  seabed = lay_out(site, layout)
  for thing in seabed.things {
    :cargo(cargo) = thing.shape else continue
    expect distance_to_line(thing.at, arc(seabed, cargo)) < 0.1
  }
}

fn corners(label: Label) -> List<Point> {
  (along, across) =
    (label.way * label.half_size().x, label.way.perpendicular() * label.half_size().y)
  [along + across, along - across, -along + across, -along - across].map(
    it => label.middle + it * 0.99
  )
}

fn is_on_chart(place: Point) -> Bool {
  0.0 < place.x < plane.width and 0.0 < place.y < plane.height
}

test "on every site, each label is on the chart, and clear of the cargo and the other labels" {
  set_time_limit(120s)
  layout = each(Layout.original, Layout.varied)
  for site in 1..=site_count {
    seabed = lay_out(site, layout)
    labels = weight_labels(seabed) + [current_label(seabed)]
    for label in labels {
      expect corners(label).all(is_on_chart)
      expect not seabed.things.any(it => it.shape is :cargo(_) and label.covers(it.at))
      expect labels.all(other => other == label or not corners(other).any(it => label.covers(it)))
    }

    (tail, head) = current_arrow(seabed)
    expect is_on_chart(tail) and is_on_chart(head)
  }
}

// Every point of a shape that stands above the sand, on a grid of 2 cm, as (x, y, height).
fn solid_points(shape: Shape) -> List<(F64, F64, F64)> {
  var points = List<(F64, F64, F64)>()
  for column in -150..=150 {
    for row in -150..=150 {
      (x, y) = (F64(column) / 50.0, F64(row) / 50.0)
      if shape.height_at(x, y) > 0.0 { points.push((x, y, shape.height_at(x, y))) }
    }
  }

  points
}

test "each kind of cargo is as long and as tall as the manifest says" {
  for cargo in Cargo.all {
    points = solid_points(:cargo(cargo))
    expect points.map(it => it.2).max()?.is_near(cargo.height, 0.01) == true
    expect points.map(it => it.0).max()?.is_near(cargo.length / 2.0, 0.03) == true
    expect points.map(it => it.0).min()?.is_near(-cargo.length / 2.0, 0.03) == true
  }
}

test "nothing stands outside its radius, where the sonar wouldn't look for it" {
  stone = Stone { length: 3.0, width: 2.5, height: 1.0, grain: 7.0 }
  others: List<Shape> = [:boulder(stone), :block(stone), :reef(stone), :hull]
  for shape in Cargo.all.map(it => Shape.cargo(it)) + others {
    for degrees in 0..360 {
      edge = plane.direction(F64(degrees).to_radians()) * (shape.radius() + 0.001)
      expect shape.height_at(edge.x, edge.y) == 0.0
    }
  }
}

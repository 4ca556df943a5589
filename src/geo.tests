const square = Area { south: 0.0, west: 0.0, north: 1.0, east: 1.0 }

test "a point on a shared edge is in just one of two neighbors" {
  neighbor = Area { ..square, west: 1.0, east: 2.0 }
  on_edge = Point { lat: 0.5, lon: 1.0 }
  expect neighbor.contains(on_edge) and not square.contains(on_edge)
  expect not square.overlaps(neighbor) and not neighbor.overlaps(square)
}

test "areas overlap when one is inside the other or crosses it" {
  inside = Area { south: 0.2, west: 0.2, north: 0.4, east: 0.4 }
  across = Area { south: 0.2, west: -1.0, north: 0.4, east: 2.0 }
  other = each(square, inside, across)
  expect square.overlaps(other) and other.overlaps(square)
}

test "a distance across London is within ten meters of the great circle's 6,463" {
  ruler = Ruler(Point { lat: 51.5, lon: -0.15 })
  expect (ruler.meters_to(Point { lat: 51.53, lon: -0.07 }) - 6_463.0).abs() < 10.0
}

import ../circuit/faults { Kind }

test "a probe that's dropped on a point lands on that point" {
  for point in Point.all { expect point_near(spot_of(point)) == point }
}

// The frame is drawn as beams, so a part can meet it away from its test point.
test "each part is drawn between the points that it joins" {
  for part in Part.all {
    route = route_of(part)
    expect part.from == :frame or route.first() == spot_of(part.from)
    expect part.to == :frame or route.last() == spot_of(part.to)
  }
}

test "a part that's named for a color is drawn in it" {
  for part in Part.all {
    for color in Color.all {
      if part.label.contains(color.name) { expect color_of(part) == color }
    }
  }
}

test "no two faults of one kind have markers that overlap" {
  for kind in Kind.all {
    places = faults.of_kind(kind).map(place_of)
    for i, place in places {
      expect places[..i].all(other => distance(place, other) >= 40.0)
    }
  }
}

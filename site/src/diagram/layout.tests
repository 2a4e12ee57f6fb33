import ../circuit/faults { Kind }
import ../rules/course { Course }
import ../rules/hunt { Hunt }
import ../rules/jobs

test "a probe that's dropped on a point lands on that point" {
  for point in Point.all { expect point_near(spot_of(point)) == point }
}

// The frame is drawn as beams, so a part can meet it away from its test point.
test "each part is drawn between the points that it joins" {
  for part in Part.all {
    route = route_of(part)
    expect part.from == :frame or route.first() == spot_of(part.from)
    expect part.to == :frame or route.last() == spot_of(part.to)
  }
}

test "a part that's named for a color is drawn in it" {
  for part in Part.all {
    for color in Color.all {
      if part.label.contains(color.name) { expect color_of(part) == color }
    }
  }
}

test "no two faults of one kind have markers that overlap" {
  for kind in Kind.all {
    places = faults.of_kind(kind).map(place_of)
    for i, place in places {
      expect places[..i].all(other => distance(place, other) >= 40.0)
    }
  }
}

test "nor do any two suspects that fit one complaint" {
  places = Hunt(each(jobs.of_course(each(Course.all)))).notebook.suspects.map(place_of)
  for i, place in places {
    expect places[..i].all(other => distance(place, other) >= 40.0)
  }
}

test "a bridge joins its two wires in their colors, and keeps off every other point" {
  colors = Pair.all.map(pair => "{color_at(pair.from).name} {color_at(pair.to).name}")
  expect colors == ["green brown", "green yellow", "brown yellow", "green brown", "brown yellow"]
  for pair in Pair.all {
    route = bridge_of(pair)
    expect route.first() == spot_of(pair.from) and route.last() == spot_of(pair.to)
    for point in Point.all.filter(point => point != pair.from and point != pair.to) {
      expect route.all(corner => distance(corner, spot_of(point)) >= 20.0)
    }
  }
}

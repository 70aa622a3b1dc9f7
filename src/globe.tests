fn between(a: (F64, F64), b: (F64, F64)) -> F64 {
  from = Place { latitude: a.0, longitude: a.1 }
  to = Place { latitude: b.0, longitude: b.1 }
  F64(distance_km(from.position(), to.position()))
}

test "distances match published ones" {
  expect between((0.0, 110.0), (0.0, 111.0)).is_near(111.3195, 0.001)
  expect between((0.0, 110.0), (-1.0, 110.0)).is_near(110.5744, 0.001)
  expect between((0.0, 179.5), (0.0, -179.5)).is_near(111.3195, 0.001)
  expect between((0.0, 100.0), (0.0, 110.0)).is_near(1113.195, 0.005)

  // Flinders Peak to Buninyong, the usual example of Vincenty's formula.
  expect between((-37.95103342, 144.42486789), (-37.65282114, 143.92649554)).is_near(54.9723, 0.001)
}

test "a frame is true to scale near its origin, even at a pole" {
  frame = Frame.around(Place { latitude: each(-90.0, -7.5, 64.0), longitude: each(110.4, 180.0) })
  expect distance_km(frame.origin, frame.position(3.0, -4.0)).is_near(5.0, 0.001)
}

test "a frame's axes point east and north" {
  frame = Frame.around(Place { latitude: -7.5, longitude: 110.4 })
  place = Place.at(frame.position(1.1037, 2.2119))
  expect place.latitude.is_near(-7.48, 1e-5) and place.longitude.is_near(110.41, 1e-5)
}

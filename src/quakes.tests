// Made-up earthquakes, whose arrival times come from the plain solver.
import random
import ./globe { Frame, Place }
import ./layers { Layer, Model, Phase, km }
import ./location { Locator }
import ./misfit { Point, Scorer }
import ./plain_rays
import ./readings { Pick }
import ./search { Volume }
import ./stations { Station }

pub const crust = Model {
  layers: [
    Layer { top: 0, p_speed: 4.5, s_speed: 2.6 },
    Layer { top: 3000, p_speed: 5.9, s_speed: 3.4 },
    Layer { top: 16_000, p_speed: 6.6, s_speed: 3.8 },
    Layer { top: 33_000, p_speed: 8.0, s_speed: 4.5 },
  ],
}

// What the command searches by default, in that crust.
pub const volume = Volume { reach: 300_000, top: 0, floor: 700_000 }
pub const locator = Locator { model: crust, volume, depth_span: 10_000.0 }

// The same, from the top of another table.
fn locator_in(model: Model) -> Locator {
  Locator { ..locator, model, volume: Volume { ..volume, top: model.surface() } }
}

pub const centre = Place { latitude: -7.9, longitude: 110.4 }
pub const origin_time = Moment.from_seconds(1_800_000_000)

// Two sources among the close sites.
pub const usual_source = Point { east: 4000, north: -3000, depth: 11_000 }
pub const southern_source = Point { east: 4000, north: -9000, depth: 11_000 }

// Where stations stand, in km east and north of the centre.
pub type Sites = [(F64, F64)]

pub const close_sites = [
  (0.0, 0.0),
  (18.0, 5.0),
  (-12.0, 16.0),
  (-15.0, -14.0),
  (7.0, -22.0),
  (30.0, 34.0),
]

// From a source in the crust near the centre, every first arrival at these comes along the Moho.
pub const far_sites = [
  (190.0, 0.0),
  (60.0, 200.0),
  (-170.0, 130.0),
  (-180.0, -120.0),
  (50.0, -220.0),
]

pub fn place(east: F64, north: F64) -> Place {
  Place.at(Frame.around(centre).position(east, north))
}

// A station's pick of a wave from a source. `as_read` turns the true travel time into the one that
// the analyst reads, in seconds.
fn timed_pick(
  model: Model,
  source: Point,
  station: Station,
  phase: Phase,
  error: F64,
  as_read: fn(F64) -> F64,
) -> Pick {
  epicentre = place(km(source.east), km(source.north)).position()
  distance = F64(globe.distance_km(epicentre, station.place.position()))
  seconds = as_read(plain_rays.earliest_time(model, phase, source.depth, station.depth, distance))
  travel_time = Duration.from_float_seconds(seconds) else panic("a travel time is finite")
  Pick { station, phase, time: origin_time + travel_time, error }
}

pub fn exact_picks(
  source: Point,
  sites: Sites,
  phases: [Phase],
  elevation: Int = 200,
) -> List<Pick> {
  sites.flat_map(((east, north)) => phases.map(phase => {
    station = Station { place: place(east, north), depth: -elevation }
    error = if phase is :p { 0.1 } else { 0.2 }
    timed_pick(crust, source, station, phase, error, seconds => seconds)
  }))
}

// Exact picks from the usual source: P and then S, at each of the first few close sites.
pub fn picks_at(site_count: Size) -> List<Pick> {
  exact_picks(usual_source, close_sites[..site_count], Phase.all)
}

pub data Quake { source: Point, picks: List<Pick> }

// A noisy event inside or outside a network that's from 2 to 200 km wide, with or without S picks.
pub fn random_quake(edit rng: random.Rng) -> Quake {
  radius = 100.0.pow(rng.float())
  var sites: List<(F64, F64)> = [(0.0, 0.0)]
  for _ in 0..3 + rng.below(4) {
    sites.push((radius * (2.0 * rng.float() - 1.0), radius * (2.0 * rng.float() - 1.0)))
  }

  span = (radius * if rng.chance(0.5) { 700.0 } else { 2500.0 }).to_int_clamped()
  source = Point {
    east: rng.between(-span, span),
    north: rng.between(-span, span),
    depth: rng.below(span),
  }

  var picks = exact_picks(source, sites, Phase.all[..1 + rng.below(2)])
  for edit pick in picks {
    pick.error *= min(1.0, radius / 10.0)
    pick.time += Duration.from_float_seconds(pick.error * rng.normal())
      else panic("noise is finite")
  }

  Quake { source, picks }
}

// A table that may start above the stations, and have slow layers under fast ones.
pub fn random_model(edit rng: random.Rng) -> Model {
  var layers = List<Layer>(), top = if rng.chance(0.3) { -3000 } else { 0 }, speed = 4.0
  for _ in 0..=rng.below(7) {
    layers.push(Layer { top, p_speed: speed, s_speed: speed / (1.6 + 0.3 * rng.float()) })
    top += 1 + (20_000.0 * rng.float().powi(2)).to_int_clamped()
    speed = if rng.chance(0.1) { speed } else { speed * (0.9 + 0.35 * rng.float()) }
  }

  Model { layers }
}

pub data Scene { locator: Locator, source: Point, picks: List<Pick> }

// An event in a random table, at stations that may be in boreholes, with picks that may be wild.
pub fn random_scene(edit rng: random.Rng) -> Scene {
  model = random_model(edit rng)
  radius = 5.0 * 30.0.pow(rng.float())
  span = (radius * 1300.0).to_int_clamped()
  source = Point {
    east: rng.between(-span, span),
    north: rng.between(-span, span),
    depth: model.surface() + rng.below(span / 2),
  }

  deepest = if rng.chance(0.2) { 4000 } else { -1 }
  var picks = List<Pick>()
  for _ in 0..4 + rng.below(5) {
    site = place(radius * (2.0 * rng.float() - 1.0), radius * (2.0 * rng.float() - 1.0))
    station = Station { place: site, depth: rng.between(-2500, deepest) }
    for phase in Phase.all[..1 + rng.below(2)] {
      error = if phase is :p { 0.05 } else { 0.1 }
      blunder = if rng.chance(0.05) { 5.0 * rng.normal().powi(3) } else { 0.0 }
      noise = error * rng.normal()
      picks.push(timed_pick(model, source, station, phase, error, time => time + noise + blunder))
    }
  }

  var setting = locator_in(model)
  if rng.chance(0.2) {
    setting.volume = Volume { ..setting.volume, reach: span, floor: span / 3 }
  }

  Scene { locator: setting, source, picks }
}

// A noisy event in the ordinary crust, where most picks are sharp and the rest count for little.
pub fn uneven_scene(edit rng: random.Rng) -> Scene {
  Scene { source: drawn, picks: sited, .. } = random_scene(edit rng)
  source = Point { ..drawn, depth: rng.below(35_000) }
  picks = sited.map(pick => {
    error = if rng.chance(0.7) { 0.02 } else { 0.5 }
    station = Station { ..pick.station, depth: -rng.below(1500) }
    noise = error * rng.normal()
    timed_pick(crust, source, station, pick.phase, error, time => time + noise)
  })

  Scene { locator, source, picks }
}

// A noisy event with 6 to 12 picks, of which one or two are out by 1 to 60 s. It leans toward those
// in which the blame goes astray: there are few S picks, and one of them is wild.
pub fn small_scene(edit rng: random.Rng) -> Scene {
  source = Point {
    east: rng.between(-20_000, 20_000),
    north: rng.between(-20_000, 20_000),
    depth: rng.between(1000, 30_000),
  }

  var sites = copy close_sites
  rng.shuffle(edit sites)
  counts = [(3, 3), (4, 2), (4, 4), (4, 4), (5, 1), (5, 2), (5, 3), (6, rng.between(1, 6))]
  (p_count, s_count) = counts[rng.below(counts.size)]
  var picks =
    exact_picks(source, sites[..s_count], [:s]) + exact_picks(source, sites[..p_count], [:p])
  wild = [if rng.chance(0.8) { 0 } else { s_count }, rng.below(5 * picks.size)]
  for index, edit pick in picks {
    pick.error /= 2.0
    blunder = if wild.has(index) { 60.0.pow(rng.float()) } else { 0.0 }
    late = pick.error * rng.normal() + if rng.chance(0.7) { blunder } else { -blunder }
    pick.time += Duration.from_float_seconds(late) else panic("noise is finite")
  }

  rng.shuffle(edit picks)
  Scene { locator, source, picks }
}

// A table with at least one slow layer under a faster one. It may start above the stations.
fn inverted_model(edit rng: random.Rng) -> Model {
  var layers = List<Layer>(), top = if rng.chance(0.3) { -3000 } else { 0 }
  var trend = 4.0 + 2.0 * rng.float()
  count = 3 + rng.below(4)
  slow = 1 + rng.below(count - 2)
  for index in 0..count {
    trend = min(trend * (1.0 + 0.2 * rng.float()), 8.5)
    is_slow = index == slow or (index > 0 and rng.chance(0.15))
    speed = if is_slow { layers[index - 1].p_speed * (0.6 + 0.35 * rng.float()) } else { trend }
    layers.push(Layer { top, p_speed: speed, s_speed: speed / (1.6 + 0.3 * rng.float()) })
    top += 300 + (15_000.0 * rng.float().powi(2)).to_int_clamped()
  }

  Model { layers }
}

// A noisy event among the layers of such a table, inside or outside a network that's from 4 to
// 200 km wide, with or without S picks.
pub fn inverted_scene(edit rng: random.Rng) -> Scene {
  model = inverted_model(edit rng)
  radius = 2.0 * 50.0.pow(rng.float())
  span = (radius * if rng.chance(0.5) { 700.0 } else { 2000.0 }).to_int_clamped()
  source = Point {
    east: rng.between(-span, span),
    north: rng.between(-span, span),
    depth: rng.between(model.surface(), model.layers[model.layers.size - 1].top + 3000),
  }

  phases = Phase.all[..1 + rng.below(2)]
  var picks = List<Pick>()
  for _ in 0..4 + rng.below(6) {
    site = place(radius * (2.0 * rng.float() - 1.0), radius * (2.0 * rng.float() - 1.0))
    station = Station { place: site, depth: -rng.below(1500) }
    for phase in phases {
      error = min(1.0, radius / 20.0) * if phase is :p { 0.05 } else { 0.1 }
      noise = error * rng.normal()
      picks.push(timed_pick(model, source, station, phase, error, time => time + noise))
    }
  }

  Scene { locator: locator_in(model), source, picks }
}

// P and S at three stations, which often fit two sources equally well. The rock is the ordinary
// crust, or else a volcano whose stations are far apart in height, and whose ash may be slow.
fn sparse_scene(edit rng: random.Rng) -> Scene {
  speed = 1.5 + 2.5 * rng.float()
  volcano = Model { layers: [Layer { top: -3000, p_speed: speed, s_speed: speed / 1.75 }] }
  (model, radius, highest, deepest) = if rng.chance(0.5) {
    (crust, 30_000, 300, 30_000)
  } else {
    (volcano, 3000, 3000, 2000)
  }

  source = Point {
    east: rng.between(-radius, radius),
    north: rng.between(-radius, radius),
    depth: rng.between(model.surface(), deepest),
  }

  var picks = List<Pick>()
  for _ in 0..3 {
    site = place(km(rng.between(-radius, radius)), km(rng.between(-radius, radius)))
    station = Station { place: site, depth: -rng.below(highest) }
    for phase in Phase.all {
      picks.push(Pick { station, phase, time: origin_time, error: 0.1 })
    }
  }

  Scene { locator: locator_in(model), source, picks }
}

// A noisy event whose errors are from 0.001 to 0.01 s, and lean toward the least. In some, a few
// picks have any larger error that's allowed. The times are rounded to a millisecond.
pub fn sharp_scene(edit rng: random.Rng) -> Scene {
  var scene = if rng.chance(0.7) { sparse_scene(edit rng) } else { inverted_scene(edit rng) }
  (model, source) = (copy scene.locator.model, scene.source)
  (sharp, blunt) = (0.001 * 10.0.pow(rng.float().powi(2)), 0.01 * 1e5.pow(rng.float().powi(2)))
  blunt_share = if rng.chance(0.7) { 0.0 } else { 0.4 }
  for edit pick in scene.picks {
    error = if rng.chance(blunt_share) { blunt } else { sharp }
    noise = error * rng.normal()
    pick =
      timed_pick(model, source, pick.station, pick.phase, error, time => (time + noise).round_to(3))
  }

  scene
}

// Measures from the first station reached, as a location's points do.
pub fn scorer_for(picks: [Pick], model: Model) -> Scorer {
  from model

  first = picks.min_by(pick => pick.time) else panic("there are picks")
  Scorer(model, picks, first.station.place)
}

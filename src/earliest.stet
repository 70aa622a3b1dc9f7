// What it means for an arrival to be the earliest of the paths considered. Only claims use this.
part of rays

// When a head wave reaches a distance from one lane's source. It's endless if it doesn't.
spec fn wave_time(fans: Fans, wave: HeadWave, depths: Metres, k: Int, distance: F32) -> F32 {
  going = fans.halves.get(wave.source_half) else return F32.infinity()
  if not 0 <= k < lanes { return F32.infinity() }
  half = going.rows(depths)
  if distance >= half.critical_distance[k] + wave.critical_distance {
    distance * wave.slowness + (half.delay[k] + wave.delay)
  } else {
    F32.infinity()
  }
}

// Whether none of some head waves gets there before a time.
spec fn none_beats(
  fans: Fans,
  waves: [HeadWave],
  depths: Metres,
  k: Int,
  distance: F32,
  time: F32,
) -> Bool {
  every wave in waves {
    not (distance >= wave.nearest and wave_time(fans, wave, depths, k, distance) < time)
  }
}

// Whether a time is that of the first of some head waves, or endless if none arrives.
spec fn is_first_wave(
  fans: Fans,
  waves: [HeadWave],
  depths: Metres,
  k: Int,
  distance: F32,
  time: F32,
) -> Bool {
  none_beats(fans, waves, depths, k, distance, time)
    and not time.is_nan()
    and (time == F32.infinity()
      or any wave in waves { wave_time(fans, wave, depths, k, distance) == time })
}

// Whether the halves that a volley has worked out are those for these depths.
spec fn is_fresh(fans: Fans, depths: Metres, halves: [HalfRows], has_half: [Bool]) -> Bool {
  every index in 0..min(min(halves.size, has_half.size), fans.halves.size) {
    if has_half[index] { identical(halves[index], fans.halves[index].rows(depths)) }
  }
}

// Whether even a grazing direct ray would be later than a time, by more than rounding could undo.
spec fn outruns(time: F32, direct: DirectRay, distance: F32) -> Bool {
  not distance.mul_add(direct.fast_slowness, direct.grazing_delay) * 0.9999 <= time
}

// Whether each lane has the time of its first head wave, and the direct ray hasn't landed.
spec fn has_first_waves(fans: Fans, fan: Fan, depths: Metres, rays: Rays) -> Bool {
  rays.direct_time is none and every k in 0..lanes {
    is_first_wave(fans, fan.head_waves, depths, k, rays.distance[k], rays.time[k])
  }
}

// Whether a lane's time is that of one of its paths, and no other is earlier. The direct ray may
// only go unshot if a head wave is sure to outrun it.
spec fn is_earliest(fans: Fans, fan: Fan, depths: Metres, rays: Rays, k: Int) -> Bool {
  if not 0 <= k < lanes { return false }
  (distance, time) = (rays.distance[k], rays.time[k])
  direct = rays.direct_time
    else return is_first_wave(fans, fan.head_waves, depths, k, distance, time)
      and outruns(time, fan.direct, distance)

  none_beats(fans, fan.head_waves, depths, k, distance, time)
    and (identical(time, direct[k])
      or time < direct[k] and is_first_wave(fans, fan.head_waves, depths, k, distance, time))
}

spec fn has_earliest(fans: Fans, fan: Fan, depths: Metres, rays: Rays) -> Bool {
  every k in 0..lanes { is_earliest(fans, fan, depths, rays, k) }
}

// Whether nothing has changed but the direct rays' aim.
spec fn keeps_times(now: [Rays], before: [Rays]) -> Bool {
  now.size == before.size and every index in 0..now.size {
    identical(now[index].distance, before[index].distance)
      and identical(now[index].time, before[index].time)
      and identical(now[index].direct_time, before[index].direct_time)
  }
}

// Whether a list has, in order, those of the first `count` receivers that need their direct rays.
spec fn lists_the_needed(fans: Fans, rays: [Rays], shot: [u32], count: Int) -> Bool {
  count <= fans.fans.size
    and count <= rays.size
    and (every later in 0..shot.size {
      shot[later] < count and every earlier in 0..later { shot[earlier] < shot[later] }
    })
    and every index in 0..count {
      (any at in 0..shot.size { shot[at] == index }) or every k in 0..lanes {
        outruns(rays[index].time[k], fans.fans[index].direct, rays[index].distance[k])
      }
    }
}

// Whether all the rock between two depths is slower than a speed.
spec fn is_slower(model: Model, phase: Phase, a: Depth, b: Depth, speed: F64) -> Bool {
  every index, layer in model.layers {
    model.metres_between(index, a, b) == 0 or layer.speed(phase) < speed
  }
}

// Whether a boundary is an edge of a layer, with a depth on it or on its far side.
spec fn faces(model: Model, refractor: Int, boundary: Int, depth: Int) -> Bool {
  (0 < refractor < model.layers.size
      and boundary == model.layers[refractor].top
      and depth <= boundary)
    or (0 <= refractor < model.layers.size - 1
      and boundary == model.layers[refractor + 1].top
      and depth >= boundary)
}

// Speeds that are closer than this share may count as equal, since their ratio is rounded.
const clearly = 0.999_999_999

spec fn is_no_faster(model: Model, phase: Phase, a: Depth, b: Depth, refractor: Int) -> Bool {
  model.layers.get(refractor) is some(layer)
    and is_slower(model, phase, a, b, layer.speed(phase) / clearly)
}

// Whether a head wave can get from a depth to an edge of a layer.
spec fn can_reach(
  model: Model,
  phase: Phase,
  depth: Depth,
  refractor: Int,
  boundary: Depth,
) -> Bool {
  faces(model, refractor, boundary, depth)
    and is_slower(model, phase, depth, boundary, model.layers[refractor].speed(phase) * clearly)
}

// The same, from every depth in a band.
spec fn Band.can_reach(self, model: Model, phase: Phase, refractor: Int, boundary: Depth) -> Bool {
  deepest = Depth.of(@deepest) else return false
  can_reach(model, phase, deepest, refractor, boundary)
    and (@shallowest == @deepest
      or @is_in(model)
        and model.layers[@layer].speed(phase) < model.layers[refractor].speed(phase) * clearly)
}

spec fn Band.is_in(self, model: Model) -> Bool {
  @layer < model.layers.size
    and (@layer == 0 or model.layers[@layer].top < @deepest)
    and (@layer + 1 == model.layers.size or @deepest <= model.layers[@layer + 1].top)
}

// Whether a receiver has its half of every head wave that can reach it.
spec fn Receiver.has_every_half(self, model: Model) -> Bool {
  @halves.size == model.layers.size and every refractor in 0..@halves.size {
    every boundary: Depth {
      if can_reach(model, @phase, @depth, refractor, boundary) {
        @halves[refractor] is some(half) and half.boundary == boundary
      }
    }
  }
}

spec fn is_half_along(halves: [SourceHalf], index: Int, refractor: Int, boundary: Int) -> Bool {
  0 <= index < halves.size
    and halves[index].refractor == refractor
    and halves[index].boundary == boundary
}

// Whether a fan has a head wave along each edge that both of its ends can reach.
spec fn has_every_wave(
  model: Model,
  band: Band,
  halves: [SourceHalf],
  receiver: Receiver,
  waves: [HeadWave],
) -> Bool {
  every refractor in 0..model.layers.size {
    every boundary: Depth {
      if band.can_reach(model, receiver.phase, refractor, boundary)
          and can_reach(model, receiver.phase, receiver.depth, refractor, boundary) {
        any wave in waves { is_half_along(halves, wave.source_half, refractor, boundary) }
      }
    }
  }
}

// Whether some of the halves are those of every head wave that a band can start.
spec fn has_every_start(
  model: Model,
  phase: Phase,
  band: Band,
  halves: [SourceHalf],
  from: Int,
  to: Int,
  count: Int,
) -> Bool {
  every refractor in 0..count {
    every boundary: Depth {
      if band.can_reach(model, phase, refractor, boundary) {
        any index in from..to { is_half_along(halves, index, refractor, boundary) }
      }
    }
  }
}

spec fn Receiver.meets(self, halves: [SourceHalf], index: Int) -> Bool {
  halves.get(index) is some(going)
    and @halves.get(going.refractor) is some(some(coming))
    and going.boundary == coming.boundary
}

// Whether a band is one depth, or else a part of that depth's layer that's below a station.
spec fn Band.holds(self, model: Model, depth: Int, station: Int) -> Bool {
  @shallowest <= depth <= @deepest <= 6_371_000
    and (@shallowest == @deepest
      or @is_in(model) and station < depth and (@layer == 0 or model.layers[@layer].top < depth))
}

// A head wave that joins a source to a station can start from anywhere in the source's band.
proof fn a_band_loses_no_wave(
  model: Model,
  phase: Phase,
  band: Band,
  source: Depth,
  station: Depth,
  refractor: Int,
  boundary: Depth,
) {
  require band.holds(model, source, station)
  claim if can_reach(model, phase, source, refractor, boundary)
      and can_reach(model, phase, station, refractor, boundary) {
    band.can_reach(model, phase, refractor, boundary)
  }

  prove every later in 0..model.layers.size {
    every earlier in 0..later { model.layers[earlier].top < model.layers[later].top }
  }

  if band.shallowest < band.deepest
      and can_reach(model, phase, source, refractor, boundary)
      and can_reach(model, phase, station, refractor, boundary) {
    prove model.metres_between(band.layer, source, boundary) > 0
      or model.metres_between(band.layer, station, boundary) > 0

    // Where a source is in its band only changes the path through the band's own layer.
    prove every index in 0..model.layers.size {
      index == band.layer
        or model.metres_between(index, band.deepest, boundary)
          == model.metres_between(index, source, boundary)
    }
  }
}

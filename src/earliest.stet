// What it means for an arrival to be the earliest of the paths considered. Only claims use this.
part of rays

// When a head wave reaches a distance from one lane's source. It's endless if it doesn't.
spec fn wave_time(fans: Fans, wave: HeadWave, depths: Metres, k: Int, distance: F32) -> F32 {
  going = fans.halves.get(wave.source_half) else return F32.infinity()
  if not 0 <= k < lanes { return F32.infinity() }
  half = going.rows(depths)
  if distance >= half.critical_distance[k] + wave.critical_distance {
    distance * wave.slowness + (half.delay[k] + wave.delay)
  } else {
    F32.infinity()
  }
}

// Whether none of some head waves gets there before a time.
spec fn none_beats(
  fans: Fans,
  waves: [HeadWave],
  depths: Metres,
  k: Int,
  distance: F32,
  time: F32,
) -> Bool {
  every wave in waves {
    not (distance >= wave.nearest and wave_time(fans, wave, depths, k, distance) < time)
  }
}

// Whether a time is that of the first of some head waves, or endless if none arrives.
spec fn is_first_wave(
  fans: Fans,
  waves: [HeadWave],
  depths: Metres,
  k: Int,
  distance: F32,
  time: F32,
) -> Bool {
  none_beats(fans, waves, depths, k, distance, time)
    and not time.is_nan()
    and (time == F32.infinity()
      or any wave in waves { wave_time(fans, wave, depths, k, distance) == time })
}

// Whether the halves that a volley has worked out are those for these depths.
spec fn is_fresh(fans: Fans, depths: Metres, halves: [HalfRows], has_half: [Bool]) -> Bool {
  every index in 0..min(min(halves.size, has_half.size), fans.halves.size) {
    if has_half[index] { identical(halves[index], fans.halves[index].rows(depths)) }
  }
}

// Whether even a grazing direct ray would be later than a time, by more than rounding could undo.
spec fn outruns(time: F32, direct: DirectRay, distance: F32) -> Bool {
  not distance.mul_add(direct.fast_slowness, direct.grazing_delay) * 0.9999 <= time
}

// Whether each lane has the time of its first head wave, and the direct ray hasn't landed.
spec fn has_first_waves(fans: Fans, fan: Fan, depths: Metres, rays: Rays) -> Bool {
  rays.direct_time is none and every k in 0..lanes {
    is_first_wave(fans, fan.head_waves, depths, k, rays.distance[k], rays.time[k])
  }
}

// Whether a lane's time is that of one of its paths, and no other is earlier. The direct ray may
// only go unshot if a head wave is sure to outrun it.
spec fn is_earliest(fans: Fans, fan: Fan, depths: Metres, rays: Rays, k: Int) -> Bool {
  if not 0 <= k < lanes { return false }
  (distance, time) = (rays.distance[k], rays.time[k])
  direct = rays.direct_time
    else return is_first_wave(fans, fan.head_waves, depths, k, distance, time)
      and outruns(time, fan.direct, distance)

  none_beats(fans, fan.head_waves, depths, k, distance, time)
    and (identical(time, direct[k])
      or time < direct[k] and is_first_wave(fans, fan.head_waves, depths, k, distance, time))
}

spec fn has_earliest(fans: Fans, fan: Fan, depths: Metres, rays: Rays) -> Bool {
  every k in 0..lanes { is_earliest(fans, fan, depths, rays, k) }
}

// Whether nothing has changed but the direct rays' aim.
spec fn keeps_times(now: [Rays], before: [Rays]) -> Bool {
  now.size == before.size and every index in 0..now.size {
    identical(now[index].distance, before[index].distance)
      and identical(now[index].time, before[index].time)
      and identical(now[index].direct_time, before[index].direct_time)
  }
}

// Whether a list has, in order, those of the first `count` receivers that need their direct rays.
spec fn lists_the_needed(fans: Fans, rays: [Rays], shot: [u32], count: Int) -> Bool {
  count <= fans.fans.size
    and count <= rays.size
    and (every later in 0..shot.size {
      shot[later] < count and every earlier in 0..later { shot[earlier] < shot[later] }
    })
    and every index in 0..count {
      (any at in 0..shot.size { shot[at] == index }) or every k in 0..lanes {
        outruns(rays[index].time[k], fans.fans[index].direct, rays[index].distance[k])
      }
    }
}

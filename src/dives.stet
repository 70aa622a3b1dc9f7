// Looks for good fits where the picks are too sharp for the grid and the ladder.
//
// The smaller the errors are, the smaller each pit of good fits is, until it slips between any
// cells and rungs. But the slopes that lead down to it stay as wide, so divers follow those from
// many starts, by Levenberg-Marquardt steps.
import ./bowl { Bowl, Triple }
import ./grid { finest_cell }
import ./ladder
import ./layers { km }
import ./misfit { Point, Scorer, Trial }
import ./rows { lanes }
import ./search { Volume }
import ./slopes

// In seconds. A smaller error is sharp in any rock.
const least_ordinary_error = 0.01

// Whether a pit in a layer may be too small for the grid. In slow rock even an ordinary error is
// sharp, if a wave gets less than halfway across the finest cell in that time.
fn may_hide_pits(scorer: Scorer, layer: Size) -> Bool {
  any pick in 0..scorer.pick_count() {
    error = 1.0 / F64(scorer.targets[pick].precision)
    speed = scorer.model.layers[layer].speed(scorer.receivers[pick].phase)
    error < least_ordinary_error or error * speed < km(finest_cell / 2)
  }
}

// Metres east, north and down.
type Coordinates = [Int; 3]

const down = 2

fn coordinates(point: Point) -> Coordinates { [point.east, point.north, point.depth] }

// The box that a diver keeps to.
data Room { low: Coordinates, high: Coordinates }

fn Room.of(volume: Volume) -> Room {
  Room {
    low: [-volume.reach, -volume.reach, volume.top],
    high: [volume.reach, volume.reach, volume.floor],
  }
}

fn Room.between(self, axis: Size, low: Int, high: Int) -> Room {
  var room = self
  (room.low[axis], room.high[axis]) = (low, high)
  room
}

// The room's nearest point to where a move leads.
fn Room.moved(self, point: Point, move: Triple = [0.0; 3]) -> Point {
  var to = coordinates(point)
  for axis in 0..3 {
    to[axis] = (F64(to[axis]) + move[axis]).round().to_int_clamped(@low[axis], @high[axis])
  }

  Point { east: to[0], north: to[1], depth: to[2] }
}

fn Room.best_move(self, bowl: Bowl, damping: F64) -> Triple {
  from = coordinates(bowl.source.point)
  var least = [0.0; 3], most = [0.0; 3]
  for axis in 0..3 {
    (least[axis], most[axis]) = (F64(@low[axis] - from[axis]), F64(@high[axis] - from[axis]))
  }

  bowl.best_move(least, most, damping)
}

// In metres.
const longest_stride = 100_000.0

// A step along a curved valley climbs its side, and the next comes down again further on. So a
// diver goes on from this many steps that make things worse, before it turns back.
const most_strays = 2

// A dive is given up after this many steps. Most take a few.
const most_steps = 40

// `next` is the point to try, until the dive ends. No step is longer than half of the stride.
type Diver {
  room: Room,
  next: Point?,
  best: Bowl? = none,
  stride: F64 = longest_stride,
  strays: Int = 0,
}

fn Diver.new(start: Point, room: Room) -> Diver { Diver { room, next: room.moved(start) } }

// Takes the bowl around the point that was tried, and chooses the next.
fn Diver.arrive(edit self, here: Bowl, limit: F64) {
  best = @best else here
  if @best is none or here.source.misfit < best.source.misfit {
    (@best, @stride, @strays) = (here, min(2.0 * @stride, longest_stride), 0)
    gain = here.gain(@room.best_move(here, 0.0))
    @next = if slopes.has_hope(here.source.misfit, gain, limit) { @step_from(here) } else { none }
  } else if @strays < most_strays {
    @strays += 1
    @next = @step_from(here)
  } else {
    strayed = metres_apart(here.source.point, best.source.point)
    (@stride, @strays) = (min(@stride, F64(strayed + 1)) / 4.0, 0)
    @next = @step_from(best)
  }
}

fn metres_apart(a: Point, b: Point) -> Int {
  max(max((a.east - b.east).abs(), (a.north - b.north).abs()), (a.depth - b.depth).abs())
}

fn Diver.step_from(self, bowl: Bowl) -> Point? {
  move = @room.best_move(bowl, bowl.source.misfit / (@stride * @stride))
  point = @room.moved(bowl.source.point, move)
  if point == @best?.source.point { none } else { point }
}

// Takes each diver as far down as it will go, and returns where those that fit have ended. They
// move in step, so that their points fill the lanes.
fn dive(take divers: List<Diver>, edit scorer: Scorer, limit: F64) -> List<Point> {
  for _ in 0..most_steps {
    var turns = List<(Size, Point)>()
    for index, diver in divers {
      if diver.next is some(point) { turns.push((index, point)) }
    }

    if turns.is_empty() { break }
    turns.sort_by_int(((_, point)) => point.depth)
    for turn, here in bowl.around(edit scorer, turns.map(((_, point)) => point)) {
      divers[turns[turn].0].arrive(here, limit)
    }
  }

  ends = divers.filter_map(diver => diver.best?.source)
  ends.filter(end => end.misfit <= limit).map(end => end.point)
}

// Dives start on rings around the centre, whose radii are these shares of the distance to the best
// epicentre or the farthest station. Each start is a golden angle further round.
const rings = [0.1, 0.4, 1.0, 2.5]
const golden_angle = 2.39996

// The divers for one layer start at each rung of its ladder, beneath the best epicentre and on both
// sides of each ring. Most stay between the rungs above and below, so that a large pit can't draw
// them all from a small one.
fn divers_for(scorer: Scorer, volume: Volume, layer: Size, best: Point) -> List<Diver> {
  depths = ladder.rungs(scorer.model, volume, layer)
  top = depths.first() else return []
  bottom = min(scorer.model.bottom(layer), volume.floor)
  room = Room.of(volume).between(down, top, bottom)
  farthest = scorer.sites.map(site => F64(site.length())).max() else panic("there are picks")
  radius = max(1000.0 * farthest, F64(best.east).hypot(F64(best.north)))
  var divers = List<Diver>()
  for rung, depth in depths {
    slab = room.between(down, depths[max(rung - 1, 0)], depths.get(rung + 1) else bottom)
    divers.push(Diver(Point { ..best, depth }, slab))
    for ring, share in rings {
      angle = golden_angle * F64(ring * depths.size + rung)
      (east, north) = (share * radius * angle.cos(), share * radius * angle.sin())
      centre = Point { east: 0, north: 0, depth }
      divers.push(Diver(room.moved(centre, [east, north, 0.0]), room))
      divers.push(Diver(room.moved(centre, [-east, -north, 0.0]), slab))
    }
  }

  divers
}

// Returns points that fit within a limit, in the layers where the grid may have missed them. The
// scorer must use least squares.
pub fn pits(edit scorer: Scorer, volume: Volume, best: Point, limit: F64) -> List<Point> {
  var found = List<Point>()
  for layer in 0..scorer.model.layers.size {
    if not may_hide_pits(scorer, layer) { continue }
    found.append(dive(divers_for(scorer, volume, layer, best), edit scorer, limit))
  }

  found
}

fn outermost(points: [Point], axis: Size, sign: Int) -> Point? {
  points.max_by(point => sign * coordinates(point)[axis])
}

// Goes from a point that fits, as far toward one end of an axis as still fits. Each round dives
// behind walls that are 1, 2, 4 and more metres further out.
fn tip(edit scorer: Scorer, room: Room, start: Point, axis: Size, sign: Int, limit: F64) -> Point {
  var reached = start
  loop {
    var divers = List<Diver>()
    for power in 0..lanes {
      wall = coordinates(reached)[axis] + sign * (1 << power)
      (low, high) = if sign > 0 { (wall, room.high[axis]) } else { (room.low[axis], wall) }
      if low <= high { divers.push(Diver(reached, room.between(axis, low, high))) }
    }

    reached = outermost(dive(divers, edit scorer, limit), axis, sign) else return reached
  }
}

// Takes some points that fit within a limit, and returns the tips of the outermost ones' pits,
// where those may be too thin for a walker's grid to follow.
pub fn tips(edit scorer: Scorer, volume: Volume, fits: [Point], limit: F64) -> List<Point> {
  var found = List<Point>()
  for axis in 0..3 {
    for sign in [-1, 1] {
      start = outermost(fits, axis, sign) else continue
      if may_hide_pits(scorer, scorer.band(start.depth).layer) {
        found.push(tip(edit scorer, Room.of(volume), start, axis, sign, limit))
      }
    }
  }

  found
}

// One level of the narrowing grid: cubes of one size, with bounds on the misfit at their centres.
import masks
import cpu/simd512
import sorted/numbers
import ./beam
import ./estimates { Block, Estimates, Estimator, Plane }
import ./layers { km }
import ./misfit { Point, Scorer }
import ./rows { Metres, Row, greater, lanes, lesser, rounded_up }
import ./search { Volume }

// In metres. Sizes are powers of two, so that a cell's centre is a whole number.
pub const finest_cell = 32

// Travel times curve more across a coarse grid, so it takes more knots to bound them.
table knot_count(size: Int) -> Int {
  0..=128       => 3
  129..=512     => 4
  513..=1024    => 5
  1025..=4096   => 8
  4097..=32_768 => 16
  else          => 8
}

// A block of cell centres, which may be outside the volume. The first `count` lanes are in use.
data Centres { east: Metres, north: Metres, count: Int = 0 }

// The volume is divided into shells around its centre, each twice as wide as the last. A set of
// shells has a bit for each. A cell lies in one shell, and so do its parts, but for the four cells
// at the centre. They have a shell to themselves, and their parts fill those within it.
type Shells = u32

// Shell n holds the radii from 2^n up to 2^(n + 1) metres, so n is the radius's exponent as a
// float. That's the bits above its 23 of fraction, less a bias of 127, and reading it takes no
// logarithm. It's always under 32, so the mask only spares the shift a guard.
inline fn shell_at(radius: F32) -> Shells { 1 << Int(((radius.bits() >> 23) -% 127) & 31) }

// The cells beneath one block, at one depth.
data Strip {
  block: Size,
  plane: Size,
  shells: [Shells; lanes],  // each cell's own, or none for a lane that's out of the running
  kept: u16 = 0,
}

// The cells are in order of depth. A cell is tried at the point in the volume that's nearest to its
// centre, and those are what the blocks and planes hold.
pub type Grid {
  pub readonly size: Int,
  centres: List<Centres> = [],
  depths: List<Int> = [],
  pub readonly blocks: List<Block> = [],
  pub readonly planes: List<Plane> = [],
  strips: List<Strip> = [],
  pub readonly estimates: List<Estimates> = [],  // one for each strip
}

pub fn Grid.covering(volume: Volume) -> Grid {
  var size = finest_cell
  while size < max(2 * volume.reach, volume.floor - volume.top) { size *= 2 }
  var grid = Grid { size, centres: [Centres { east: [0; lanes], north: [0; lanes], count: 1 }] }
  grid.add_plane(volume, volume.top + size / 2, 0)
  grid
}

// Adds a plane beneath the blocks from `first_block` on.
fn Grid.add_plane(edit self, volume: Volume, depth: Int, first_block: Size) {
  @depths.push(depth)
  @planes.push(Plane {
    depth: min(depth, volume.floor),
    first_block,
    block_count: @centres.size - first_block,
  })
}

// Bounds the misfit of every cell, and returns one that the best cell is sure to meet.
pub fn Grid.estimate(
  edit self,
  edit scorer: Scorer,
  edit estimator: Estimator,
  volume: Volume,
) -> F64 {
  @place_blocks(volume)
  estimator.estimate(edit scorer, @blocks, @planes, knot_count(@size), edit @estimates)
  F64(@make_strips(volume))
}

simd fn Grid.place_blocks(edit self, volume: Volume) {
  simd512.enable()
  reach = i32(volume.reach)
  for centres in @centres {
    var block = Block { east: [0; lanes], north: [0; lanes] }
    for k in 0..lanes {
      is_used = i32(k) < i32.wrap(centres.count)
      block.east[k] = (if is_used { centres.east[k] } else { centres.east[0] }).clamp(-reach, reach)
      block.north[k] =
        (if is_used { centres.north[k] } else { centres.north[0] }).clamp(-reach, reach)
    }

    @blocks.push(block)
  }
}

// Also gives spare lanes an endless misfit. Returns the least of the upper bounds.
simd fn Grid.make_strips(edit self, volume: Volume) -> F32 {
  var best = [F32.infinity(); lanes]
  for plane_index, plane in @planes {
    below_top = F32(@depths[plane_index] - volume.top)
    for block in plane.first_block..plane.first_block + plane.block_count {
      centres = @centres[block]
      edit bounds = @estimates[@strips.size]
      var shells = [Shells(0); lanes]
      for k in 0..lanes {
        is_used = i32(k) < i32.wrap(centres.count)
        radius =
          greater(greater(F32(centres.east[k]).abs(), F32(centres.north[k]).abs()), below_top)
        shells[k] = if is_used { shell_at(radius) } else { 0 }
        bounds.low[k] = if is_used { bounds.low[k] } else { F32.infinity() }
        bounds.high[k] = if is_used { bounds.high[k] } else { F32.infinity() }
        best[k] = lesser(bounds.high[k], best[k])
      }

      @strips.push(Strip { block, plane: plane_index, shells })
    }
  }

  rows.least(best)
}

// The point that's tried for a cell.
fn Grid.point(self, strip: Size, lane: Int) -> Point {
  block = @blocks[@strips[strip].block]
  Point {
    east: block.east[lane],
    north: block.north[lane],
    depth: @planes[@strips[strip].plane].depth,
  }
}

// Chooses the cells that are worth a closer look, in a search for misfits within the limit. Each
// shell keeps its own best, or a wide plain of fair fits far from the stations would crowd out a
// small pit of good ones among them.
pub fn Grid.choose(edit self, edit scorer: Scorer, limit: F64) {
  var shells = u64(@drop_hopeless(scorer, limit))
  var close_calls = List<CloseCall>()
  var races = List<Race>()
  while shells != 0 {
    first = close_calls.size
    places = @keep_clear_winners(Shells(1) << masks.first_set_bit(shells), edit close_calls)
    if close_calls.size > first { races.push(Race { first, end: close_calls.size, places }) }
    shells = masks.clear_first_set_bit(shells)
    if shells == 0 or close_calls.size >= most_close_calls {
      @settle(edit scorer, close_calls, races)
      close_calls.clear()
      races.clear()
    }
  }
}

// Scores the cells in doubt, and gives each shell's last places to the best of them.
fn Grid.settle(edit self, edit scorer: Scorer, close_calls: [CloseCall], races: [Race]) {
  trials = scorer.score(close_calls.map(cell => @point(cell.strip, cell.lane)))
  for race in races {
    var misfits = trials[race.first..race.end].map(trial => trial.misfit)
    numbers.sort_floats(edit misfits)
    for index in race.first..race.end {
      is_kept = trials[index].misfit < misfits[race.places]
      @strips[close_calls[index].strip].kept |= u16(is_kept) << close_calls[index].lane
    }
  }
}

// The close calls of several shells are saved up to fill the lanes, until there are this many.
const most_close_calls = 256

// A cell that's so close to the last place in its shell's beam that it has to be scored.
data CloseCall { strip: Size, lane: masks.Lane16 }

// A shell's run of close calls, and how many of them can be kept.
data Race { first: Size, end: Size, places: Size }

// Takes out the cells that are too poor for anything inside them to fit, and returns the shells
// that may still hold a fit.
//
// A cell is judged by the slowest rock of all, so that its parts are poorer than those of any cell
// that's left, and could never have taken their place in the beam. A whole shell competes with no
// other, so there each cell is judged by its own rock.
simd fn Grid.drop_hopeless(edit self, scorer: Scorer, limit: F64) -> Shells {
  simd512.enable()
  half_diagonal = km(@size) * 0.87
  hopeless = rounded_up(scorer.worst_within(half_diagonal, limit))
  var alive = [Shells(0); lanes], index = 0
  for plane_index, plane in @planes {
    depth = @depths[plane_index]
    barren =
      rounded_up(scorer.worst_within(half_diagonal, limit, depth - @size / 2, depth + @size / 2))
    for _ in 0..plane.block_count {
      low = @estimates[index].low
      edit shells = @strips[index].shells
      for k in 0..lanes {
        shells[k] = if low[k] <= hopeless { shells[k] } else { 0 }
        alive[k] |= if low[k] <= barren { shells[k] } else { 0 }
      }

      index += 1
    }
  }

  var shells: Shells = 0
  for k in 0..lanes { shells |= alive[k] }
  shells
}

// Keeps the cells that are sure of a place in a shell's beam, and lists those that are in doubt.
// Returns how many places are left for them.
simd fn Grid.keep_clear_winners(
  edit self,
  shell: Shells,
  edit close_calls: List<CloseCall>,
) -> Size {
  var lows = List<Row>(), members = List<Size>(), highest = [F32(0); lanes], count = 0
  lows.reserve(@strips.size)
  members.reserve(@strips.size)
  for index, strip in @strips {
    in_shell = masks.bitmask_x16(k => strip.shells[k] == shell)
    if in_shell == 0 { continue }
    var low = @estimates[index].low
    for k in 0..lanes {
      highest[k] = if strip.shells[k] == shell { greater(low[k], highest[k]) } else { highest[k] }
      low[k] = if strip.shells[k] == shell { low[k] } else { F32.infinity() }
    }

    lows.push(low)
    members.push(index)
    count += in_shell.count_ones()
  }

  if count <= beam.width {
    for at, index in members {
      @strips[index].kept |= masks.bitmask_x16(k => lows[at][k] < F32.infinity())
    }

    return 0
  }

  var highs = List<Row>()
  highs.reserve(members.size)
  for index in members { highs.push(@estimates[index].high) }
  cut = beam.cut(lows, highs, rows.greatest(highest), count)
  var places = beam.width
  for at, index in members {
    (sure, in_doubt) = cut.sort(lows[at], highs[at])
    @strips[index].kept |= sure
    places -= sure.count_ones()
    var doubtful = u64(in_doubt)
    while doubtful != 0 {
      close_calls.push(CloseCall { strip: index, lane: masks.first_set_bit(doubtful) })
      doubtful = masks.clear_first_set_bit(doubtful)
    }
  }

  places
}

// Cuts each chosen cell in eight, and drops the parts that are wholly outside the volume. The parts
// take the place of what `parts` held.
pub fn Grid.split(edit self, volume: Volume, edit parts: Grid) {
  parts.clear(@size / 2)
  step = @size / 4
  var index = 0
  for plane_index, plane in @planes {
    first_block = parts.centres.size
    var block = Centres { east: [0; lanes], north: [0; lanes] }
    for strip in @strips[index..index + plane.block_count] {
      var kept = u64(strip.kept)
      while kept != 0 {
        lane = masks.first_set_bit(kept)
        centres = @centres[strip.block]
        block.add_quarters(
          centres.east[lane],
          centres.north[lane],
          i32(step),
          volume,
          edit parts.centres,
        )
        kept = masks.clear_first_set_bit(kept)
      }
    }

    if block.count > 0 { parts.centres.push(block) }
    index += plane.block_count
    if parts.centres.size == first_block { continue }
    for depth in [@depths[plane_index] - step, @depths[plane_index] + step] {
      if depth - step < volume.floor { parts.add_plane(volume, depth, first_block) }
    }
  }

  // Only one level at a time needs these, so they're handed on.
  swap(edit @blocks, edit parts.blocks)
  swap(edit @strips, edit parts.strips)
  swap(edit @estimates, edit parts.estimates)
  parts.blocks.clear()
  parts.strips.clear()
}

fn Grid.clear(edit self, size: Int) {
  @size = size
  @centres.clear()
  @depths.clear()
  @planes.clear()
}

// Adds the quarters of a cell. A block that has no room for them is first moved to the full ones.
inline fn Centres.add_quarters(
  edit self,
  east: i32,
  north: i32,
  step: i32,
  volume: Volume,
  edit full: List<Centres>,
) {
  if @count > lanes - 4 {
    full.push(self)
    @count = 0
  }

  (easts, norths) = (
    [east - step, east - step, east + step, east + step],
    [north - step, north + step, north - step, north + step],
  )
  if max(east.abs(), north.abs()) < volume.reach {
    @east[@count..@count + 4].copy_from(easts)
    @north[@count..@count + 4].copy_from(norths)
    @count += 4
    return
  }

  for quarter in 0..4 {
    (@east[@count], @north[@count]) = (easts[quarter], norths[quarter])
    @count += Int(Int(max(easts[quarter].abs(), norths[quarter].abs())) - step < volume.reach)
  }
}

// The table of wave speeds: flat layers of rock, each with one speed for P waves and one for S.
import csv

const earth_radius_m = 6_371_000

// Metres below sea level. In whole metres, no ray crosses a sliver of rock too thin to aim through.
pub type Depth = Int where -10_000 <= it <= earth_radius_m

// In km/s. The range takes in mud and mantle, and refuses a table that was written in m/s.
pub type Speed = F64 where 0.01 <= it <= 20.0

pub table Phase | letter: Str {
  p             | "P"
  s             | "S"
}

pub data Layer { top: Depth, p_speed: Speed, s_speed: Speed }

pub fn Layer.speed(self, phase: Phase) -> Speed {
  match phase {
    :p => @p_speed
    :s => @s_speed
  }
}

// The first layer also reaches up to any station above it, and the last has no bottom.
pub data Model { layers: List<Layer> }
  where layers.size > 0 and every i in 1..layers.size { layers[i - 1].top < layers[i].top }

// The shallowest depth that a source can have.
pub fn Model.surface(self) -> Depth { @layers[0].top }

pub fn Model.bottom(self, index: Size) -> Depth { @layers.get(index + 1)?.top else earth_radius_m }

// The least speed in the rock that lies between two depths, or touches them.
pub fn Model.slowest(
  self,
  phase: Phase,
  upper: Int = Int.min_value(),
  lower: Int = Int.max_value(),
) -> F64 {
  claim every index, layer in @layers {
    if (index == 0 or layer.top <= lower) and @bottom(index) >= upper {
      result <= layer.speed(phase)
    }
  }

  var slowest = F64.infinity()
  for index, layer in @layers {
    invariant not slowest.is_nan() and every at in 0..index {
      if @bottom(at) >= upper { slowest <= @layers[at].speed(phase) }
    }

    if index > 0 and layer.top > lower { break }
    if @bottom(index) >= upper { slowest = min(slowest, layer.speed(phase)) }
  }

  slowest
}

// Whether the metre of rock beneath a depth belongs to a layer.
spec fn Model.has_metre_below(self, index: Int, depth: Int) -> Bool {
  0 <= index < @layers.size
    and (index == 0 or @layers[index].top <= depth)
    and (index + 1 == @layers.size or depth < @layers[index + 1].top)
}

// How many metres of a layer lie between two depths, which may come in either order.
pub fn Model.metres_between(self, index: Size, a: Depth, b: Depth) -> Int {
  require index < @layers.size
  claim (result > 0) == any depth in min(a, b)..max(a, b) { @has_metre_below(index, depth) }

  var upper = min(a, b), lower = max(a, b)
  if index > 0 { upper = max(upper, @layers[index].top) }
  if @layers.get(index + 1) is some(below) { lower = min(lower, below.top) }
  max(lower - upper, 0)
}

pub fn km(metres: Int) -> F64 { F64(metres) * 0.001 }

data LayerRow { top_km: F64, vp_km_s: F64, vs_km_s: F64 }

LayerRow is csv.Csv

pub table Problem | message: Str {
  no_layers       | "there are no layers"
  bad_top         | "top_km must be from -10 to 6371"
  out_of_order    | "each layer must start at least a metre below the one before"
  bad_speed       | "a speed must be from 0.01 to 20 km/s"
  s_outruns_p     | "vs_km_s must be less than vp_km_s"
}

pub data BadTable { line: Size, problem: Problem }

pub BadTable is Shown {
  fn text(self) -> Text { "line {@line}: {@problem.message}" }
}

fn LayerRow.layer(self, above: Layer?) -> Layer {
  top = (@top_km * 1000.0).round().to_int(-10_000, earth_radius_m) else fail Problem.bad_top
  p_speed = Speed.of(@vp_km_s) else fail Problem.bad_speed
  s_speed = Speed.of(@vs_km_s) else fail Problem.bad_speed
  if s_speed >= p_speed { fail Problem.s_outruns_p }
  if above is some(previous) and top <= previous.top { fail Problem.out_of_order }
  Layer { top, p_speed, s_speed }
}

pub fn parse(text: Str) -> Model {
  var reader = csv.named_reader(text, ','), layers = List<Layer>()
  while reader.next() {
    row = reader.decode<LayerRow>(csv.RecordOptions { trim_cells: true })
    layer = row.layer(layers.last()) catch problem { fail BadTable { line: reader.line, problem } }
    layers.push(layer)
  }

  if layers.is_empty() { fail BadTable { line: 1, problem: :no_layers } }
  Model { layers }
}

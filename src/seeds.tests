// Other tests give a fixed seed to draw a scene that once showed a bug. If the drawing changed,
// they would pass without showing anything. So this pins down what those seeds draw.
import random
import ./quakes
import ./readings { Pick }

// The sum of the picks' times in microseconds, each weighted by its position.
fn checksum(seeds: [u32], draw: fn(edit random.Rng) -> List<Pick>) -> Int {
  var sum = 0
  for seed in seeds {
    var rng = random.new(seed)
    for index, pick in draw(edit rng) {
      sum += (index + 1) * (pick.time - quakes.origin_time).micros()
    }
  }

  sum
}

test "each fixed seed draws the scene that it was chosen for" {
  quake: List<u32> = [2270, 9035, 1574887800]
  general: List<u32> = [0, 1, 2, 3, 1417, 6773, 14366, 36836]
  uneven: List<u32> = [5122, 5391, 6517, 21834]
  small: List<u32> = [109, 152, 259, 1159, 16163, 19115, 47152, 525288]
  inverted: List<u32> = [787, 1445, 1898, 5593, 5826, 17737, 23154, 31670, 52342]
  sharp: List<u32> = [443, 908, 2372, 4481, 13_009_278]
  expect [
    checksum(quake, (edit rng) => quakes.random_quake(edit rng).picks),
    checksum(general, (edit rng) => quakes.random_scene(edit rng).picks),
    checksum(uneven, (edit rng) => quakes.uneven_scene(edit rng).picks),
    checksum(small, (edit rng) => quakes.small_scene(edit rng).picks),
    checksum(inverted, (edit rng) => quakes.inverted_scene(edit rng).picks),
    checksum(sharp, (edit rng) => quakes.sharp_scene(edit rng).picks),
  ] == [134664327, 9282011710, 833931446, 1990099216, 1805664763, 461270000]
}

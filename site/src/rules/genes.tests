import random

const all_off = Genes { bytes: [0; 5] }
const all_on = Genes { bytes: [255; 5] }

test "a score counts the genes of its own trait" {
  genes = Genes { bytes: [0b0000_0001, 0b1010_0000, 0b0111_0000, 0, 255] }
  expect Trait.all.map(trait => genes.score(trait)) == [1, 2, 3, 0, 8]
}

test "a cross exchanges just the genes in the mask" {
  mask = Genes { bytes: [0b1111, 0, 255, 1, 0] }
  expect cross(all_off, all_on, mask) == (mask, Genes { bytes: [0b1111_0000, 255, 0, 254, 255] })
}

test "two unlike plants bear seeds that are a mix of both" {
  var rng = random.new(1)
  seeds = set_seed([all_off, all_on], edit rng)
  expect seeds.size == 28
  expect seeds.sum(seed => seed.score(:grip)) == 14 * 8
  expect seeds.any(seed => 0 < seed.score(:grip) < 8)
}

test "a plant on its own breeds true" (plant: Genes, seed: u32) {
  var rng = random.new(seed)
  expect set_seed([plant], edit rng) == List.filled(14, plant)
}

test "wild grass has loose heads and long bristles" {
  var rng = random.new(1)
  plants = List.filled_by(1000, _ => Genes.wild(edit rng))
  expect 1500 < plants.sum(plant => plant.score(:grip)) < 1700
  expect 6300 < plants.sum(plant => plant.score(:bristles)) < 6500
}

// What a seed inherits. Each trait has eight genes, and its score is how many of them are on.
import random { Rng }

pub const genes_per_trait = 8

pub type Score = Int where 0 <= it <= genes_per_trait

// `wild_share` is the chance that each of the trait's genes is on in the wild grass.
pub table Trait | wild_share: F64 {
  grip          | 0.2
  plumpness     | 0.22
  bristles      | 0.8
  coat          | 0.76
  lateness      | 0.5
}

// There's a byte for each trait, and a bit for each gene.
pub data Genes { bytes: [u8; 5] }

pub fn Genes.has(self, trait: Trait, gene: Int) -> Bool {
  require 0 <= gene < genes_per_trait

  (@bytes[Int(trait)] >> gene) & 1 == 1
}

pub fn Genes.score(self, trait: Trait) -> Score { Int(@bytes[Int(trait)].count_ones()) }

pub proof fn score_counts_genes(genes: Genes, trait: Trait) {
  claim genes.score(trait) == [0, 1, 2, 3, 4, 5, 6, 7].count(gene => genes.has(trait, gene))
}

pub fn Genes.wild(edit rng: Rng) -> Genes {
  var bytes: [u8; 5] = [0; 5]
  for trait in Trait.all {
    for gene in 0..genes_per_trait {
      if rng.chance(trait.wild_share) { bytes[Int(trait)] |= u8(1) << gene }
    }
  }

  Genes { bytes }
}

// Takes the genes that are on in `mask` from `other`, and keeps the rest.
fn Genes.mixed_with(self, other: Genes, mask: Genes) -> Genes {
  var bytes = @bytes
  for i in 0..5 {
    bytes[i] = (@bytes[i] & ~mask.bytes[i]) | (other.bytes[i] & mask.bytes[i])
  }

  Genes { bytes }
}

// Two seeds exchange the genes that are on in `mask`.
pub fn cross(a: Genes, b: Genes, mask: Genes) -> (Genes, Genes) {
  claim every trait: Trait {
    result.0.score(trait) + result.1.score(trait) == a.score(trait) + b.score(trait)
  }

  claim every trait: Trait {
    every gene in 0..genes_per_trait {
      Int(result.0.has(trait, gene)) + Int(result.1.has(trait, gene))
        == Int(a.has(trait, gene)) + Int(b.has(trait, gene))
    }
  }

  (a.mixed_with(b, mask), b.mixed_with(a, mask))
}

pub const seeds_per_head = 14

// Returns the genes of the seeds that these plants bear, a head at a time. Pollen moves genes
// between seeds, and never makes or loses one, so nothing but handling can change the grass.
pub fn set_seed(plants: [Genes], edit rng: Rng) -> List<Genes> {
  claim result.size == plants.size * seeds_per_head
  claim every trait: Trait {
    result.sum(seed => seed.score(trait))
      == plants.sum(plant => plant.score(trait)) * seeds_per_head
  }

  claim every trait: Trait {
    every gene in 0..genes_per_trait {
      result.count(seed => seed.has(trait, gene))
        == plants.count(plant => plant.has(trait, gene)) * seeds_per_head
    }
  }

  var seeds = List<Genes>()
  for plant in plants { seeds.append(List.filled(seeds_per_head, plant)) }
  for here in 0..seeds.size by 2 {
    there = rng.below(seeds.size)
    if here == there { continue }
    (a, b) = cross(seeds[here], seeds[there], random_mask(edit rng))
    seeds[here] = a
    seeds[there] = b
  }

  seeds
}

fn random_mask(edit rng: Rng) -> Genes {
  bits = rng.next()
  Genes {
    bytes: [
      u8.wrap(bits),
      u8.wrap(bits >> 8),
      u8.wrap(bits >> 16),
      u8.wrap(bits >> 24),
      u8.wrap(bits >> 32),
    ],
  }
}

import ../rules/samples { genes_with }

test "a seed and a specimen show each trait by that trait's own genes" {
  genes = genes_with(grip: 0, plumpness: 2, bristles: 4, coat: 6, lateness: 8)
  expect Look.of(genes)
    == Look { grip: 0.0, plumpness: 0.25, bristles: 0.5, coat: 0.75, lateness: 1.0 }
  expect Look.average(Tally.of([genes, genes_with(grip: 8)]))
    == Look { grip: 0.5, plumpness: 0.125, bristles: 0.25, coat: 0.375, lateness: 0.5 }
}

test "more of a trait is drawn as a closer head, a fatter seed, a longer bristle or a darker coat" {
  plain = Look.of(genes_with())
  tight = plain.having(:grip, 1.0)
  expect tight.spacing() < plain.spacing() and tight.splay() < plain.splay()
  expect plain.having(:plumpness, 1.0).half_width() > plain.half_width()
  expect plain.having(:bristles, 1.0).bristle_length() > plain.bristle_length()
  expect plain.having(:coat, 1.0).color().red < plain.color().red
}

fn label(trait: Trait, change: Int, manner: Manner, shift: Int, reason: Reason?) -> Text {
  "{what_changed(trait, change)} {by_what(change, Cause { manner, shift, reason })}"
}

test "a habit is credited only with a change that went its way" {
  expect label(:grip, 1000, :cutting, 4000, :loose_spilled) == "Tighter heads by cutting"
  expect label(:grip, -1000, :cutting, 4000, :loose_spilled) == "Looser heads in spite of cutting"
  expect label(:grip, 999, :cutting, 4000, :loose_spilled) == "Little change in spite of cutting"
  expect by_what(0, none) == ""
}

test "a step that has no liking for a trait is still named, but as luck" {
  expect label(:lateness, -2300, :middling, -6300, none) == "Earlier ripening by luck in the sowing"
  expect label(:coat, 2000, :blind, 3000, none) == "Thicker coats by luck in the scooping"
}

test "a card gives the reason, or else says that it was chance" {
  expect explain(-900, Cause { manner: :hard, shift: -700, reason: :bristly_blew })
    == "Swirling shifted it most. The wind caught the seeds with the longest bristles."
  expect explain(-900, Cause { manner: :hard, shift: 700, reason: none })
    == "Swirling shifted it most, but the other steps together undid that. It was chance which seeds got through."
  expect explain(0, none) == "No step shifted it."
}

test "points are rounded to a tenth, and a shift too small to show has no sign" {
  expect [0, 49, -49, 50, -1250, 99_960].map(signed_points)
    == ["0.0", "0.0", "0.0", "+0.1", "−1.3", "+100.0"]
}

import ./rules/gap { Handling, Named }
import ./rules/habits { Habits }
import ./rules/harvest
import ./rules/record { Record }
import ./rules/samples { pair_for }
import ./rules/shifts { most_changed, total_change }

fn label(trait: Trait, change: Int, manner: Manner, shift: Int, reason: Reason?) -> Text {
  "{what_changed(trait, change)} {by_what(change, Cause { manner, shift, reason })}"
}

test "a habit is credited only with a change that went its way" {
  expect label(:grip, 1000, :cutting, 4000, :loose_spilled) == "Tighter heads by cutting"
  expect label(:grip, -1000, :cutting, 4000, :loose_spilled) == "Looser heads in spite of cutting"
  expect label(:grip, 999, :cutting, 4000, :loose_spilled) == "Little change in spite of cutting"
  expect by_what(0, none) == ""
}

test "a step that has no liking for a trait is still named, but as luck" {
  expect label(:lateness, -2300, :middling, -6300, none) == "Earlier ripening by luck in the sowing"
  expect label(:coat, 2000, :blind, 3000, none) == "Thicker coats by luck in the scooping"
}

test "a card gives the reason, or else says that it was chance" {
  expect explain(-900, Cause { manner: :hard, shift: -700, reason: :bristly_blew })
    == "Swirling shifted it most. The wind caught the seeds with the longest bristles."
  expect explain(-900, Cause { manner: :hard, shift: 700, reason: none })
    == "Swirling shifted it most, but the other steps together undid that. It was chance which seeds got through."
  expect explain(0, none) == "No step shifted it."
}

test "points are rounded to a tenth, and a shift too small to show has no sign" {
  expect [0, 49, -49, 50, -1250, 99_960].map(signed_points)
    == ["0.0", "0.0", "0.0", "+0.1", "−1.3", "+100.0"]
}

// Takes two seeds through a season, and returns the card for the one trait in which they differ.
fn card_for(reason: Reason) -> (Text, Text) {
  (habits, kept, lost) = pair_for(reason)
  records = [Record.of(habits, harvest.handle([kept, lost], habits))]
  trait = most_changed(records)
  (change, strongest) = (total_change(records, trait), cause.cause_of(records, trait))
  (
    "{trait_name(trait)}: {what_changed(trait, change)} {by_what(change, strongest)}",
    explain(change, strongest),
  )
}

// Each of these was written by looking at the two seeds in `pair_for`.
table what_befell(reason: Reason) -> (Str, Str) {
  :loose_fell       => ("Hold on the seed: Tighter heads by harvesting late", "Timing shifted it most. Loose seed fell before you came, so it never reached the basket.")
  :early_fell       => ("Lateness: Later ripening by harvesting in midsummer", "Timing shifted it most. Early seed had longer to fall before you came.")
  :late_was_green   => ("Lateness: Earlier ripening by harvesting early", "Timing shifted it most. Late seed was still green when you came.")
  :loose_spilled    => ("Hold on the seed: Tighter heads by cutting", "Gathering shifted it most. The sickle shook loose seed to the ground. What held on came home.")
  :tight_clung      => ("Hold on the seed: Looser heads by beating", "Gathering shifted it most. Only loose seed fell into the basket. What held on was left for the birds.")
  :light_blew       => ("Plumpness: Plumper seed by swirling gently", "Swirling shifted it most. Light seed blew away with the husks.")
  :bristly_blew     => ("Bristles: Shorter bristles by swirling hard", "Swirling shifted it most. The wind caught the seeds with the longest bristles.")
  :plump_pecked     => ("Plumpness: Thinner seed by sowing shallow", "Sowing shifted it most. The birds took the fattest seed.")
  :smooth_pecked    => ("Bristles: Longer bristles by sowing shallow", "Sowing shifted it most. The birds went for the smoothest seed.")
  :thin_coat_pecked => ("Seed coat: Thicker coats by sowing shallow", "Sowing shifted it most. The birds went for the thinnest coats.")
  :thick_coat_slept => ("Seed coat: Thinner coats by sowing fairly deep", "Sowing shifted it most. Seed with a thick coat slept on, and bore nothing.")
  :small_smothered  => ("Plumpness: Plumper seed by sowing deep", "Sowing shifted it most. Small seed ran out of strength before it reached the light.")
}

test "the words tell what befell the seeds, for every reason and each way of every trait" {
  reason = each(Reason.all)
  expect card_for(reason) == what_befell(reason)
}

fn habit_in(habits: Habits, step: Step) -> Str { habit(Manner.of(habits, step)) }

test "every day, swirl and depth has the name that a gardener would give it" {
  expect List.filled_by(30, i => habit_in(Habits { day: i + 1 }, :timing))
    == List.filled(12, "harvesting early")
      + List.filled(8, "harvesting in midsummer")
      + List.filled(10, "harvesting late")
  expect List.filled_by(11, swirl => habit_in(Habits { swirl }, :swirling))
    == List.filled(4, "swirling gently")
      + List.filled(3, "swirling steadily")
      + List.filled(4, "swirling hard")
  expect List.filled_by(9, depth => habit_in(Habits { depth }, :sowing))
    == List.filled(3, "sowing shallow")
      + List.filled(3, "sowing fairly deep")
      + List.filled(3, "sowing deep")
}

test "a card says that a shift was undone just when the trait didn't go its way" {
  (change, shift, is_undone) =
    each((1, 5, false), (-1, -5, false), (0, 5, true), (0, -5, true), (-1, 5, true), (1, -5, true))
  expect explain(change, Cause { manner: :blind, shift, reason: none }).contains("undid")
    == is_undone
}

fn told(size: Int, step: Step, part: Int, handling: Handling) -> Text {
  gap = Gap {
    mine: 0,
    other: size,
    parts: List.filled(5, 0),
    named: Named { step, part, handling },
  }

  "{what_differs(:coat, size)}. {explain_gap(gap)}"
}

test "a gap under a point is little, and only a larger one outweighs the named step" {
  luck = "Scooping has the largest part, and that was luck."
  outweighed = "{luck} The other steps outweighed it."
  expect told(999, :scooping, -5000, :luck) == "Little difference. {luck}"
  expect told(-999, :scooping, 5000, :luck) == "Little difference. {luck}"
  expect told(1000, :scooping, 5000, :luck) == "Thicker coats in the other patch. {luck}"
  expect told(-1000, :scooping, -5000, :luck) == "Thinner coats in the other patch. {luck}"
  expect told(1000, :scooping, -5000, :luck) == "Thicker coats in the other patch. {outweighed}"
  expect told(-1000, :scooping, 5000, :luck) == "Thinner coats in the other patch. {outweighed}"
}

test "both settings are given, mine as a range if it varied, or as both tools" {
  other = Habits { day: 3, tool: :cut, swirl: 10, depth: 8 }
  least = Habits { day: 12, tool: :beat, swirl: 0, depth: 1 }
  most = Habits { day: 20, tool: :cut, swirl: 2, depth: 4 }
  steps = [Step.timing, :gathering, :swirling, :sowing]
  expect steps.map(step => both_settings(step, other, least, least)) == [
    "day 3 against your day 12",
    "cutting against your beating",
    "swirl 10 against your 0",
    "8 cm against your 1 cm",
  ]
  expect steps.map(step => both_settings(step, other, least, most)) == [
    "day 3 against your day 12 to 20",
    "cutting against your use of both tools",
    "swirl 10 against your 0 to 2",
    "8 cm against your 1 to 4 cm",
  ]
}

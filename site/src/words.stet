// Puts a change and its cause into words.
import ./rules/cause { Cause, Manner }
import ./rules/genes { Trait }
import ./rules/record { point }
import ./rules/seed { Step }

pub table trait_name(trait: Trait) -> Str {
  :grip      => "Hold on the seed"
  :plumpness => "Plumpness"
  :bristles  => "Bristles"
  :coat      => "Seed coat"
  :lateness  => "Lateness"
}

pub table in_the_wild(trait: Trait) -> Str {
  :grip      => "A wild head shatters as it ripens. That’s how the grass sows itself."
  :plumpness => "Wild seed is thin and light, with little in it to eat."
  :bristles  => "Long bristles put birds off, and catch the wind."
  :coat      => "A thick, dark coat can keep a seed asleep through the spring."
  :lateness  => "Some plants are short and ripen early. Others grow tall and ripen late."
}

pub table step_name(step: Step) -> Str {
  :timing    => "Timing"
  :gathering => "Gathering"
  :swirling  => "Swirling"
  :scooping  => "Scooping"
  :sowing    => "Sowing"
}

table direction(trait: Trait, is_rise: Bool) -> Str {
  :grip      | true  => "Tighter heads"
  :grip      | false => "Looser heads"
  :plumpness | true  => "Plumper seed"
  :plumpness | false => "Thinner seed"
  :bristles  | true  => "Longer bristles"
  :bristles  | false => "Shorter bristles"
  :coat      | true  => "Thicker coats"
  :coat      | false => "Thinner coats"
  :lateness  | true  => "Later ripening"
  :lateness  | false => "Earlier ripening"
}

table habit(manner: Manner) -> Str {
  :early     => "harvesting early"
  :midsummer => "harvesting in midsummer"
  :late      => "harvesting late"
  :beating   => "beating"
  :cutting   => "cutting"
  :gentle    => "swirling gently"
  :steady    => "swirling steadily"
  :hard      => "swirling hard"
  :blind     => "the luck of the scoop"
  :shallow   => "sowing shallow"
  :middling  => "sowing fairly deep"
  :deep      => "sowing deep"
}

pub fn what_changed(trait: Trait, change: Int) -> Str {
  if change == 0 { "No change" } else { direction(trait, change > 0) }
}

// The strongest step is always the one that's named, even if the others together overcame it.
pub fn by_what(change: Int, strongest: Cause?) -> Text {
  found = strongest else return ""
  link = if is_overcome(change, found) { "in spite of" } else { "by" }
  "{link} {habit(found.manner)}"
}

fn is_overcome(change: Int, found: Cause) -> Bool {
  change == 0 or (change > 0) != (found.shift > 0)
}

// How a habit can move a trait one way. Any other shift is down to which seeds it happened to take.
table reason(manner: Manner, trait: Trait, is_rise: Bool) -> Str {
  :early or :midsummer or :late  | :grip      | true  => "Loose seed fell before you came, so it never reached the basket."
  :early or :midsummer or :late  | :lateness  | true  => "Early seed had longer to fall before you came."
  :early or :midsummer or :late  | :lateness  | false => "Late seed was still green when you came."
  :cutting                       | :grip      | true  => "The sickle shook loose seed to the ground. What held on came home."
  :beating                       | :grip      | false => "Only loose seed fell into the basket. What held on was left for the birds."
  :gentle or :steady or :hard    | :plumpness | true  => "Light seed blew away with the husks."
  :gentle or :steady or :hard    | :bristles  | false => "The wind caught the seeds with the longest bristles."
  :shallow                       | :plumpness | false => "The birds took the fattest seed."
  :shallow                       | :bristles  | true  => "The birds left the bristly seed alone."
  :shallow                       | :coat      | true  => "The birds went for the thinnest coats."
  :shallow or :middling or :deep | :plumpness | true  => "Small seed ran out of strength before it reached the light."
  :shallow or :middling or :deep | :coat      | false => "Seed with a thick coat slept on, and bore nothing."
  :blind                         | _          | _     => "The scoop is blind, but a small sample is never quite like the heap."
  _                              | _          | _     => "That was luck in which seeds got through."
}

pub fn explain(trait: Trait, change: Int, strongest: Cause?) -> Text {
  found = strongest else return "No step shifted it."
  but = if is_overcome(change, found) { ", but the other steps together undid that" } else { "" }
  "{step_name(found.manner.step)} shifted it most{but}. {reason(found.manner, trait, found.shift > 0)}"
}

// A level or a shift, to a tenth of a point.
pub fn points(level: Int) -> Text {
  tenths = (level.abs() * 10 + point / 2) / point
  "{tenths / 10}.{tenths % 10}"
}

pub fn signed_points(shift: Int) -> Text {
  size = points(shift)
  if size == "0.0" { size } else if shift > 0 { "+{size}" } else { "−{size}" }
}

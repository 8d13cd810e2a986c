// Puts a change and its cause into words.
import ./rules/cause { Cause, Manner }
import ./rules/genes { Trait }

table direction(trait: Trait, is_rise: Bool) -> Str {
  :grip      | true  => "Tighter heads"
  :grip      | false => "Looser heads"
  :plumpness | true  => "Plumper seed"
  :plumpness | false => "Thinner seed"
  :bristles  | true  => "Longer bristles"
  :bristles  | false => "Shorter bristles"
  :coat      | true  => "Thicker coats"
  :coat      | false => "Thinner coats"
  :lateness  | true  => "Later ripening"
  :lateness  | false => "Earlier ripening"
}

table habit(manner: Manner) -> Str {
  :early     => "harvesting early"
  :midsummer => "harvesting in midsummer"
  :late      => "harvesting late"
  :beating   => "beating"
  :cutting   => "cutting"
  :gentle    => "swirling gently"
  :steady    => "swirling steadily"
  :hard      => "swirling hard"
  :blind     => "the luck of the scoop"
  :shallow   => "sowing shallow"
  :middling  => "sowing fairly deep"
  :deep      => "sowing deep"
}

pub fn what_changed(trait: Trait, change: Int) -> Str {
  if change == 0 { "No change" } else { direction(trait, change > 0) }
}

// The strongest step is always the one that's named, even if the others together overcame it.
pub fn by_what(change: Int, strongest: Cause?) -> Text {
  found = strongest else return ""
  link = if is_overcome(change, found) { "in spite of" } else { "by" }
  "{link} {habit(found.manner)}"
}

fn is_overcome(change: Int, found: Cause) -> Bool {
  change == 0 or (change > 0) != (found.shift > 0)
}

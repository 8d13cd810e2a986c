// Puts a change and its cause into words.
import ./rules/cause { Cause }
import ./rules/gap { Gap }
import ./rules/genes { Trait }
import ./rules/habits { Habits, Tool }
import ./rules/manner { Manner }
import ./rules/other { OtherPatch }
import ./rules/reason { Reason }
import ./rules/record { point }
import ./rules/seed { Step }

pub table trait_name(trait: Trait) -> Str {
  :grip      => "Hold on the seed"
  :plumpness => "Plumpness"
  :bristles  => "Bristles"
  :coat      => "Seed coat"
  :lateness  => "Lateness"
}

pub table in_the_wild(trait: Trait) -> Str {
  :grip      => "A wild head shatters as it ripens. That’s how the grass sows itself."
  :plumpness => "Wild seed is thin and light, with little in it to eat."
  :bristles  => "Long bristles put birds off, and catch the wind."
  :coat      => "A thick, dark coat can keep a seed asleep through the spring."
  :lateness  => "Some plants are short and ripen early. Others grow tall and ripen late."
}

pub table step_name(step: Step) -> Str {
  :timing    => "Timing"
  :gathering => "Gathering"
  :swirling  => "Swirling"
  :scooping  => "Scooping"
  :sowing    => "Sowing"
}

table direction(trait: Trait, is_rise: Bool) -> Str {
  :grip      | true  => "Tighter heads"
  :grip      | false => "Looser heads"
  :plumpness | true  => "Plumper seed"
  :plumpness | false => "Thinner seed"
  :bristles  | true  => "Longer bristles"
  :bristles  | false => "Shorter bristles"
  :coat      | true  => "Thicker coats"
  :coat      | false => "Thinner coats"
  :lateness  | true  => "Later ripening"
  :lateness  | false => "Earlier ripening"
}

table habit(manner: Manner) -> Str {
  :early     => "harvesting early"
  :midsummer => "harvesting in midsummer"
  :late      => "harvesting late"
  :beating   => "beating"
  :cutting   => "cutting"
  :gentle    => "swirling gently"
  :steady    => "swirling steadily"
  :hard      => "swirling hard"
  :blind     => "scooping"
  :shallow   => "sowing shallow"
  :middling  => "sowing fairly deep"
  :deep      => "sowing deep"
}

fn is_slight(change: Int) -> Bool { change.abs() < point }

pub fn what_changed(trait: Trait, change: Int) -> Str {
  claim (result == "Little change") == (-1000 < change < 1000)
  claim if change >= 1000 {
    result is "Tighter heads" | "Plumper seed" | "Longer bristles" | "Thicker coats"
      | "Later ripening"
  }

  claim if change <= -1000 {
    result is "Looser heads" | "Thinner seed" | "Shorter bristles" | "Thinner coats"
      | "Earlier ripening"
  }

  if is_slight(change) { "Little change" } else { direction(trait, change > 0) }
}

// The strongest step is always the one that's named, even if the others together overcame it.
pub fn by_what(change: Int, strongest: Cause?) -> Text {
  // A step gets the credit just when the trait moved by a point or more, and the way that it
  // pushed.
  claim if strongest is some(named) and named.shift != 0 {
    is_credited = if named.shift > 0 { change >= 1000 } else { change <= -1000 }
    result.starts_with(if is_credited { "by " } else { "in spite of " })
  }

  found = strongest else return ""
  link = if is_slight(change) or is_overcome(change, found) { "in spite of" } else { "by" }
  if found.reason is none {
    return "{link} luck in the {step_name(found.manner.step).lower_ascii()}"
  }

  "{link} {habit(found.manner)}"
}

fn is_overcome(change: Int, found: Cause) -> Bool {
  change == 0 or (change > 0) != (found.shift > 0)
}

table how_it_happened(reason: Reason) -> Str {
  :loose_fell       => "Loose seed fell before you came, so it never reached the basket."
  :early_fell       => "Early seed had longer to fall before you came."
  :late_was_green   => "Late seed was still green when you came."
  :loose_spilled    => "The sickle shook loose seed to the ground. What held on came home."
  :tight_clung      => "Only loose seed fell into the basket. What held on was left for the birds."
  :light_blew       => "Light seed blew away with the husks."
  :bristly_blew     => "The wind caught the seeds with the longest bristles."
  :plump_pecked     => "The birds took the fattest seed."
  :smooth_pecked    => "The birds went for the smoothest seed."
  :thin_coat_pecked => "The birds went for the thinnest coats."
  :thick_coat_slept => "Seed with a thick coat slept on, and bore nothing."
  :small_smothered  => "Small seed ran out of strength before it reached the light."
}

pub fn explain(change: Int, strongest: Cause?) -> Text {
  found = strongest else return "No step shifted it."
  but = if is_overcome(change, found) { ", but the other steps together undid that" } else { "" }
  how = found.reason.map(how_it_happened) else "It was chance which seeds got through."
  "{step_name(found.manner.step)} shifted it most{but}. {how}"
}

pub fn what_differs(trait: Trait, gap: Int) -> Text {
  claim (result == "Little difference") == (-1000 < gap < 1000)

  if is_slight(gap) {
    "Little difference"
  } else {
    "{direction(trait, gap > 0)} in the other patch"
  }
}

pub fn explain_gap(gap: Gap) -> Text {
  named = gap.named else return "No step has any part in it."
  how = match named.handling {
    :luck => "and that was luck"
    :alike => "though the patches were handled alike there"
    :differently(least, most, other) => "with {both_settings(named.step, other, least, most)}"
  }

  but = if is_outweighed(gap.size(), named.part) { " The other steps outweighed it." } else { "" }
  "{step_name(named.step)} has the largest part, {how}.{but}"
}

fn is_outweighed(gap: Int, part: Int) -> Bool {
  require part != 0
  claim result == ((gap >= 1000 and part < 0) or (gap <= -1000 and part > 0))

  not is_slight(gap) and (gap > 0) != (part > 0)
}

fn both_settings(step: Step, other: Habits, least: Habits, most: Habits) -> Text {
  match step {
    :timing => "day {other.day} against your day {span(least.day, most.day)}"
    :gathering if least.tool != most.tool => "{using(other.tool)} against your use of both tools"
    :gathering => "{using(other.tool)} against your {using(least.tool)}"
    :swirling => "swirl {other.swirl} against your {span(least.swirl, most.swirl)}"
    :scooping => panic("the scoop has no setting")
    :sowing => "{other.depth} cm against your {span(least.depth, most.depth)} cm"
  }
}

fn using(tool: Tool) -> Str {
  habit(if tool == :beat { :beating } else { :cutting })
}

fn span(least: Int, most: Int) -> Text {
  if least == most { "{least}" } else { "{least} to {most}" }
}

// Such as "in season 3, at the sowing", or none if it hasn't died out.
pub fn when_it_died(patch: OtherPatch) -> Text? {
  death = try patch.death
  "in season {patch.seasons()}, at the {step_name(death.step).lower_ascii()}"
}

// A level or a shift, to a tenth of a point.
pub fn points(level: Int) -> Text {
  tenths = (level.abs() * 10 + point / 2) / point
  "{tenths / 10}.{tenths % 10}"
}

pub fn signed_points(shift: Int) -> Text {
  size = points(shift)
  if size == "0.0" { size } else if shift > 0 { "+{size}" } else { "−{size}" }
}

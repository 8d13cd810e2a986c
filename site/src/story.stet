// What the page says about the season that's being played.
import ./rules/habits { Habits }
import ./rules/harvest { Outcome, count_of, scoop_size, survivors }
import ./rules/record { bowls_of_supper, clean_percent }
import ./rules/scene { Scene }

pub fn news(scene: Scene, habits: Habits, outcomes: [Outcome]) -> Text {
  match scene {
    :field => field_news(habits, outcomes)
    :tray => tray_news(habits, outcomes)
    :soil => soil_news(habits, outcomes)
    :spring => spring_news(outcomes)
  }
}

fn seeds(count: Int) -> Text { count.with_noun("seed", "seeds") }

fn field_news(habits: Habits, outcomes: [Outcome]) -> Text {
  ripe = survivors(outcomes, 1).size
  advice = if ripe < scoop_size {
    "That won’t fill your scoop for sowing."
  } else if habits.day > 20 and count_of(outcomes, :shed) * 20 < outcomes.size {
    "It waits for you now, as it never used to."
  } else {
    "Come early and it’s green, come late and it’s on the ground."
  }

  "On day {habits.day} you find {seeds(ripe)} ripe, {count_of(outcomes, :green).with_commas()} green "
    + "and {count_of(outcomes, :shed).with_commas()} fallen. {advice}"
}

fn tray_news(habits: Habits, outcomes: [Outcome]) -> Text {
  gathered = survivors(outcomes, 2).size
  if gathered == 0 { return "The basket came home with nothing but husks." }
  left = count_of(outcomes, :green) + count_of(outcomes, :clung)
  birds = if left == 0 {
    ""
  } else {
    ", and birds ate the {left.with_commas()} left on the stalks"
  }

  advice = if clean_percent(habits.swirl) < 100 {
    "A harder swirl gets more husk out of your supper, but the wind takes more seed."
  } else {
    "Your supper is as clean as it can be, and a harder swirl only loses more seed."
  }

  "You brought home {seeds(gathered)}{birds}. {advice}"
}

fn soil_news(habits: Habits, outcomes: [Outcome]) -> Text {
  scooped = survivors(outcomes, 4).size
  if scooped == 0 { return "There’s nothing to eat, and nothing to sow." }
  if count_of(outcomes, :supper) == 0 {
    return "You have only {seeds(scooped)} to sow, so there’s no supper this year."
  }

  bowls = bowls_of_supper(habits, outcomes).with_noun("bowl", "bowls")
  "You scoop out {seeds(scooped)} without looking, and the rest makes {bowls} of porridge. "
    + "Birds find shallow seed, and deep seed may not come up."
}

fn spring_news(outcomes: [Outcome]) -> Text {
  sprouted = count_of(outcomes, :sprouted)
  if sprouted == 0 {
    return "Nothing came up. That would be the end of your grass, so go back and be gentler."
  }

  losses = [
    (count_of(outcomes, :pecked), "went to the birds"),
    (count_of(outcomes, :asleep), "never woke"),
    (count_of(outcomes, :smothered), "never reached the light"),
  ]
  told = losses.filter(((count, _)) => count > 0).map(((count, what)) => "{count} {what}")
  rest = if told.is_empty() { "" } else { " Of the rest, {in_a_list(told)}." }
  "{seeds(sprouted)} came up, and next summer has no other parents.{rest}"
}

pub fn in_a_list(items: [Text]) -> Text {
  if items.size <= 1 { return items.join("") }
  "{items[..items.size - 1].join(", ")} and {items[items.size - 1]}"
}

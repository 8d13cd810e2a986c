// The panel beside the picture: what's happening, the four habits, and the button to go on.
import ./play
import ./rules/garden { season_count }
import ./rules/habits { Habits, Tool, deepest, first_day, hardest_swirl, last_day }
import ./rules/scene { Scene }
import ./story

pub view Panel() {
  <section class="panel" aria-label="This season">
    <header>
      <h2>"Season {play.season} " <small>"of {season_count}"</small></h2>
      <progress
        aria-label="Seasons done"
        max={season_count}
        value={play.garden.records.size}
      ></progress>
    </header>
    <p class="news" role="status">
      if play.is_repeating {
        "The seasons go by, each the same as the last. You can change a habit as they do."
      } else {
        {story.news(play.scene, play.habits, play.outcomes)}
      }
    </p>
    <HarvestHabits/>
    <SwirlHabit/>
    <DepthHabit/>
    <button class="primary" id="proceed" disabled={play.is_repeating} on.click={play.proceed()}>
      {next_move()}
    </button>
    <button
      id="repeat"
      disabled={play.is_bare}
      on.click={if play.is_repeating { play.stop_repeating() } else { play.start_repeating() }}
    >
      if play.is_repeating {
        "Stop here"
      } else {
        "Keep these habits through season {play.garden.next_pressing()}"
      }
    </button>
  </section>
}

fn next_move() -> Str {
  if play.is_working { return "Skip ahead" }
  match play.scene {
    :field if play.habits.tool == :beat => "Beat the heads"
    :field => "Cut the stalks"
    :tray => "Swirl the tray"
    :soil => "Sow the scoop"
    :spring if play.is_bare => "Try this season again"
    :spring => "On to next summer"
  }
}

view Habit(scene: Scene, children: view()) {
  <fieldset
    class="habit"
    class.current={play.scene == scene}
    disabled={play.settled_as.steps_done > scene.steps_done}
  >
    children()
  </fieldset>
}

view HarvestHabits() {
  <Habit scene={:field}>
    <DaySlider label="When to harvest"/>
    <div class="segmented" role="group" aria-label="How to gather">
      for tool in Tool.all {
        <button
          aria-pressed={play.habits.tool == tool}
          on.click={play.choose(Habits { ..play.habits, tool })}
        >
          if tool == :beat { "Beat with a stick" } else { "Cut with a sickle" }
        </button>
      }
    </div>
  </Habit>
}

pub view DaySlider(label: Str) {
  <p class="caption"><label for="day">{label}</label> <b>"day {play.habits.day}"</b></p>
  <input
    id="day"
    type="range"
    min={first_day}
    max={last_day}
    value={play.habits.day}
    on.input={play.choose(Habits { ..play.habits, day: value })}
  />
}

view SwirlHabit() {
  <Habit scene={:tray}>
    <p class="caption">
      <label for="swirl">"How hard to swirl"</label> <b>"{play.habits.swirl} of {hardest_swirl}"</b>
    </p>
    <input
      id="swirl"
      type="range"
      min="0"
      max={hardest_swirl}
      value={play.habits.swirl}
      on.input={play.choose(Habits { ..play.habits, swirl: value })}
    />
  </Habit>
}

view DepthHabit() {
  <Habit scene={:soil}>
    <p class="caption">
      <label for="depth">"How deep to sow"</label> <b>"{play.habits.depth} cm"</b>
    </p>
    <input
      id="depth"
      type="range"
      min="0"
      max={deepest}
      value={play.habits.depth}
      on.input={play.choose(Habits { ..play.habits, depth: value })}
    />
  </Habit>
}

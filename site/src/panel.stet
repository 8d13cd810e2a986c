// The panel beside the picture: what's happening, the four habits, and the button to go on.
import ./controls { Slider, ToolSwitch }
import ./play
import ./rules/garden { season_count }
import ./rules/habits { Dial }
import ./rules/scene { Scene }
import ./story

pub view Panel() {
  <section class="panel" aria-label="This season">
    <header>
      <h2>"Season {play.season} " <small>"of {season_count}"</small></h2>
      <progress
        aria-label="Seasons done"
        max={season_count}
        value={play.garden.records.size}
      ></progress>
    </header>
    <p class="news" role="status">
      if play.is_repeating {
        "The seasons go by, each the same as the last. You can change a habit as they do."
      } else {
        {story.news(play.scene, play.habits, play.outcomes)}
      }
    </p>
    <Habit scene={:field}>
      <HabitSlider id="day" label="When to harvest" dial={:day}/>
      <ToolSwitch
        aria-label="How to gather"
        beat="Beat with a stick"
        cut="Cut with a sickle"
        habits={play.habits}
        on.choose={play.choose(value)}
      />
    </Habit>
    <Habit scene={:tray}><HabitSlider id="swirl" label="How hard to swirl" dial={:swirl}/></Habit>
    <Habit scene={:soil}><HabitSlider id="depth" label="How deep to sow" dial={:depth}/></Habit>
    <button class="primary" id="proceed" disabled={play.is_repeating} on.click={play.proceed()}>
      {next_move()}
    </button>
    <button
      id="repeat"
      disabled={play.is_bare}
      on.click={if play.is_repeating { play.stop_repeating() } else { play.start_repeating() }}
    >
      if play.is_repeating {
        "Stop here"
      } else {
        "Keep these habits through season {play.garden.next_pressing()}"
      }
    </button>
  </section>
}

fn next_move() -> Str {
  if play.is_working { return "Skip ahead" }
  match play.scene {
    :field if play.habits.tool == :beat => "Beat the heads"
    :field => "Cut the stalks"
    :tray => "Swirl the tray"
    :soil => "Sow the scoop"
    :spring if play.is_bare => "Try this season again"
    :spring => "On to next summer"
  }
}

view Habit(scene: Scene, children: view()) {
  <fieldset
    class="habit"
    class.current={play.scene == scene}
    disabled={play.settled_as.steps_done > scene.steps_done}
  >
    children()
  </fieldset>
}

view HabitSlider(id: HtmlName, label: Str, dial: Dial) {
  <Slider id={id} label={label} dial={dial} habits={play.habits} on.choose={play.choose(value)}/>
}

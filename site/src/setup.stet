// Sets up the other patch, and says how it's doing. It's above all that it changes, so that a
// slider stays under the hand while the patch is grown again.
import ./herbarium { sheet_title }
import ./play
import ./rules/garden { seasons_per_pressing }
import ./rules/habits { Habits, Tool, deepest, first_day, hardest_swirl, last_day }
import ./rules/other { Parting, Plan }
import ./words

pub fn begin() {
  play.plan_other(Plan { parting: 0, habits: play.habits })
  Window.focus("other-parting")
  Window.scroll_into_view("other-setup")
}

fn remove() {
  play.plan_other(none)
  Window.focus("other-begin")
}

live plan = play.other_patch?.plan

live status = if play.other_patch is some(patch) and words.when_it_died(patch) is some(when) {
  "It died out {when}, which took its last seed."
} else if play.is_other_behind {
  "It’s catching up with yours…"
} else {
  "It has as many seasons as yours."
}

pub view OtherSetup() {
  <section
    id="other-setup"
    class="setup"
    class.open={@plan is not none}
    aria-label="The other patch"
  >
    if @plan is some(chosen) {
      <header>
        <h2>"The other patch"</h2>
        <p role="status">{@status}</p>
        <button class="ghost" on.click={remove()}>"Remove it"</button>
      </header>
      <Controls plan={chosen}/>
    } else {
      <header>
        <p>"What if you’d handled it another way?"</p>
        <button id="other-begin" on.click={begin()}>"Grow another patch"</button>
      </header>
    }
  </section>
}

view Controls(plan: Plan) {
  fn choose(habits: Habits) { play.plan_other(Plan { ..plan, habits }) }

  <div class="controls">
    <div>
      <p class="caption"><label for="other-parting">"Parts from yours at"</label></p>
      <select
        id="other-parting"
        value={plan.parting}
        on.change={play.plan_other(Plan { ..plan, parting: value })}
      >
        for season in 0..=play.garden.records.size by seasons_per_pressing {
          if Parting.of(season) is not none {
            <option value={season}>{sheet_title(season)}</option>
          }
        }
      </select>
    </div>
    <div>
      <p class="caption">
        <label for="other-day">"Its harvest day"</label> <b>"day {plan.habits.day}"</b>
      </p>
      <input
        id="other-day"
        type="range"
        min={first_day}
        max={last_day}
        value={plan.habits.day}
        on.input={choose(Habits { ..plan.habits, day: value })}
      />
    </div>
    <div>
      <p class="caption" id="other-tool">"How it’s gathered"</p>
      <div class="segmented" role="group" aria-labelledby="other-tool">
        for tool in Tool.all {
          <button
            aria-pressed={plan.habits.tool == tool}
            on.click={choose(Habits { ..plan.habits, tool })}
          >
            if tool == :beat { "Beat it" } else { "Cut it" }
          </button>
        }
      </div>
    </div>
    <div>
      <p class="caption">
        <label for="other-swirl">"Its swirl"</label> <b>"{plan.habits.swirl} of {hardest_swirl}"</b>
      </p>
      <input
        id="other-swirl"
        type="range"
        min="0"
        max={hardest_swirl}
        value={plan.habits.swirl}
        on.input={choose(Habits { ..plan.habits, swirl: value })}
      />
    </div>
    <div>
      <p class="caption">
        <label for="other-depth">"Its depth"</label> <b>"{plan.habits.depth} cm"</b>
      </p>
      <input
        id="other-depth"
        type="range"
        min="0"
        max={deepest}
        value={plan.habits.depth}
        on.input={choose(Habits { ..plan.habits, depth: value })}
      />
    </div>
  </div>
}

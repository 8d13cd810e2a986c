// Sets up the other patch, and says how it's doing. It's above all that it changes, so that a
// slider stays under the hand while the patch is grown again.
import ./controls { Caption, Slider, ToolSwitch }
import ./herbarium { sheet_title }
import ./play
import ./rules/garden { seasons_per_pressing }
import ./rules/habits { Dial, Habits }
import ./rules/other { Parting, Plan }
import ./words

pub fn begin() {
  play.plan_other(Plan { parting: 0, habits: play.habits })
  Window.focus("other-parting")
  Window.scroll_into_view("other-setup")
}

fn choose(plan: Plan, habits: Habits) { play.plan_other(Plan { ..plan, habits }) }

fn remove() {
  play.plan_other(none)
  Window.focus("other-begin")
}

live plan = play.other_patch?.plan

live status = if play.other_patch is some(patch) and words.when_it_died(patch) is some(when) {
  "It died out {when}, which took its last seed."
} else if play.is_other_behind {
  "It’s catching up with yours…"
} else {
  "It has as many seasons as yours."
}

pub view OtherSetup() {
  <section
    id="other-setup"
    class="setup"
    class.open={@plan is not none}
    aria-label="The other patch"
  >
    if @plan is some(chosen) {
      <header>
        <h2>"The other patch"</h2>
        <p role="status">{@status}</p>
        <button class="ghost" on.click={remove()}>"Remove it"</button>
      </header>
      <Controls plan={chosen}/>
    } else {
      <header>
        <p>"What if you’d handled it another way?"</p>
        <button id="other-begin" on.click={begin()}>"Grow another patch"</button>
      </header>
    }
  </section>
}

view Controls(plan: Plan) {
  <div class="controls">
    <div>
      <Caption><label for="other-parting">"Parts from yours at"</label></Caption>
      <select
        id="other-parting"
        value={plan.parting}
        on.change={play.plan_other(Plan { ..plan, parting: value })}
      >
        for season in 0..=play.garden.records.size by seasons_per_pressing {
          if Parting.of(season) is not none {
            <option value={season}>{sheet_title(season)}</option>
          }
        }
      </select>
    </div>
    <HabitSlider label="Its harvest day" dial={:day} plan={plan}/>
    <div>
      <Caption id="other-tool">"How it’s gathered"</Caption>
      <ToolSwitch
        aria-labelledby="other-tool"
        beat="Beat it"
        cut="Cut it"
        habits={plan.habits}
        on.choose={choose(plan, value)}
      />
    </div>
    <HabitSlider label="Its swirl" dial={:swirl} plan={plan}/>
    <HabitSlider label="Its depth" dial={:depth} plan={plan}/>
  </div>
}

view HabitSlider(label: Str, dial: Dial, plan: Plan) {
  <div>
    <Slider
      id="other-{dial.name}"
      label={label}
      dial={dial}
      habits={plan.habits}
      on.choose={choose(plan, value)}
    />
  </div>
}

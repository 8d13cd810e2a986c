// The controls for a patch's habits, which the panel, the ending and the other patch all use. Each
// gives `on.choose` the habits with its own one changed.
import ./rules/habits { Dial, Habits, Tool, hardest_swirl }

pub view Caption(children: view(), ...p) {<p class="caption" ...>children()</p>}

fn reading(dial: Dial, setting: Int) -> Text {
  match dial {
    :day => "day {setting}"
    :swirl => "{setting} of {hardest_swirl}"
    :depth => "{setting} cm"
  }
}

pub view Slider(id: HtmlName, label: Str, dial: Dial, habits: Habits, on.choose: Habits) {
  <Caption><label for={id}>{label}</label> <b>{reading(dial, habits.setting(dial))}</b></Caption>
  <input
    id={id}
    type="range"
    min={dial.least}
    max={dial.most}
    value={habits.setting(dial)}
    on.input={on.choose(habits.having(dial, value))}
  />
}

pub view ToolSwitch(beat: Str, cut: Str, habits: Habits, on.choose: Habits, ...div) {
  <div class="segmented" role="group" ...>
    for tool in Tool.all {
      <button aria-pressed={habits.tool == tool} on.click={on.choose(Habits { ..habits, tool })}>
        if tool == :beat { {beat} } else { {cut} }
      </button>
    }
  </div>
}

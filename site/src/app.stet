import ./play
import ./rules/habits { Habits }
import ./stage

view Page() {
  <main>
    <header class="masthead">
      <hgroup>
        <h1>"The Accidental Grain"</h1>
        <p>
          "Gather, swirl and resow a wild grass for a hundred seasons. You never choose a parent."
        </p>
      </hgroup>
    </header>
    <div class="garden">
      <stage.Picture/>
      <label>
        "Day of the harvest"
        <input
          type="range"
          min="1"
          max="30"
          value={play.habits.day}
          on.input={play.choose(Habits { ..play.habits, day: value })}
        />
      </label>
    </div>
  </main>
}

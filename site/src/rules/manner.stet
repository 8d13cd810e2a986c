// Names the habits, for the explanations.
import ./habits { Habits }
import ./seed { Step }

// The ways of taking each step, as coarsely as a gardener would name them.
pub table Manner | step: Step {
  early          | :timing
  midsummer      | :timing
  late           | :timing
  beating        | :gathering
  cutting        | :gathering
  gentle         | :swirling
  steady         | :swirling
  hard           | :swirling
  blind          | :scooping
  shallow        | :sowing
  middling       | :sowing
  deep           | :sowing
}

pub fn Manner.of(habits: Habits, step: Step) -> Manner {
  claim result.step == step
  claim (result == :beating) == (step == :gathering and habits.tool == :beat)

  match step {
    :timing if habits.day <= 12 => :early
    :timing if habits.day <= 20 => :midsummer
    :timing => :late
    :gathering if habits.tool == :beat => :beating
    :gathering => :cutting
    :swirling if habits.swirl <= 3 => :gentle
    :swirling if habits.swirl <= 6 => :steady
    :swirling => :hard
    :scooping => :blind
    :sowing if habits.depth <= 2 => :shallow
    :sowing if habits.depth <= 5 => :middling
    :sowing => :deep
  }
}

// The four scenes in which a season is played by hand, and what's settled in each.
import ./habits { Habits }
import ./harvest { Outcome }
import ./seed { Step }

pub table Scene | steps_done: Int {
  field         | 0
  tray          | 2
  soil          | 4
  spring        | 5
}

pub table Scene.next(self) -> Scene {
  :field  => :tray
  :tray   => :soil
  :soil   => :spring
  :spring => :field
}

pub fn Scene.is_past(self, step: Step) -> Bool { Int(step) < @steps_done }

// Takes what's wanted for the steps that are still to come. A step that's done can't be changed.
pub fn Scene.revise(self, habits: Habits, wanted: Habits) -> Habits {
  claim if self == :field { result == wanted }
  claim if self == :tray {
    result == Habits { ..wanted, day: habits.day, tool: habits.tool }
  }

  claim if self == :soil { result == Habits { ..habits, depth: wanted.depth } }
  claim if self == :spring { result == habits }

  Habits {
    day: if @is_past(:timing) { habits.day } else { wanted.day },
    tool: if @is_past(:gathering) { habits.tool } else { wanted.tool },
    swirl: if @is_past(:swirling) { habits.swirl } else { wanted.swirl },
    depth: if @is_past(:sowing) { habits.depth } else { wanted.depth },
  }
}

// The seeds whose fates have been seen. Those that were shed are on the ground from the start.
pub fn Scene.settled(self, outcomes: [Outcome]) -> List<Outcome> {
  claim match self {
    :field => result == outcomes.filter(each => each.end == :shed)
    :tray => result == outcomes.filter(each => each.end is :shed | :green | :spilled | :clung)
    :soil =>
      result == outcomes.filter(each => each.end is not :pecked | :asleep | :smothered | :sprouted)
    :spring => result == outcomes
  }

  outcomes.filter(outcome => {
    self == :spring or outcome.end == :shed or outcome.end.steps_survived < @steps_done
  })
}

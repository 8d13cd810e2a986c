import ./samples { genes_with, outcome }
import ./seed { End }

test "each scene shows the fates of the steps before it" {
  outcomes = End.all.map(end => outcome(end, genes_with()))
  expect Scene.field.settled(outcomes).map(each => each.end) == [:shed]
  expect Scene.tray.settled(outcomes).map(each => each.end) == [:shed, :green, :spilled, :clung]
  expect Scene.soil.settled(outcomes).map(each => each.end)
    == [:shed, :green, :spilled, :clung, :blown, :supper]
}

import ../rules/samples { broken }
import ../rules/stretches { Stretch }

// None of histories 0 to 9,999 ends in a stretch, so no page test sees this.
test "a stretch that reaches its branch's last commit is still broken" {
  failing = Commit { ..broken([:login]), hash: "c354438" }
  commits = [failing, broken([:login]), broken([:refund], branch: :release)]
  expect origin(:stretch(Stretch { branch: :main, first: 0, last: 1 }), commits)
    == "Broke at c354438, still broken"
}

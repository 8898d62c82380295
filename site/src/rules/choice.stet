// The things that someone can click to narrow the board.
import ./cause { Cause }
import ./filter { Filter }
import ./project { Branch, Machine, Test }

pub type Choice = cause(Cause) | machine(Machine) | branch(Branch) | test(Test)

pub fn all_choices() -> List<Choice> {
  chosen_in(Filter {
    causes: Cause.all,
    machines: Machine.all,
    branches: Branch.all,
    tests: Test.all,
  })
}

pub fn Choice.id(self) -> Text {
  match self {
    :cause(cause) => cause.name
    :machine(machine) => machine.name
    :branch(branch) => branch.name
    :test(test) => test.name
  }
}

pub fn Choice.label(self) -> Text {
  match self {
    :cause(cause) => cause.plural
    :machine(machine) => machine.name
    :branch(branch) => branch.label
    :test(test) => test.label()
  }
}

pub fn chosen_in(filter: Filter) -> List<Choice> {
  filter.causes.map(it => Choice.cause(it))
    + filter.machines.map(it => Choice.machine(it))
    + filter.branches.map(it => Choice.branch(it))
    + filter.tests.map(it => Choice.test(it))
}

// Keeps the filter's dates, and replaces everything else.
pub fn with_choices(filter: Filter, choices: [Choice]) -> Filter {
  claim result.days == filter.days
  claim every it: Cause { result.causes.has(it) == choices.has(:cause(it)) }
  claim every it: Machine { result.machines.has(it) == choices.has(:machine(it)) }
  claim every it: Branch { result.branches.has(it) == choices.has(:branch(it)) }
  claim every it: Test { result.tests.has(it) == choices.has(:test(it)) }

  var next = Filter { days: filter.days }
  for choice in choices {
    match choice {
      :cause(cause) => next.causes.push(cause)
      :machine(machine) => next.machines.push(machine)
      :branch(branch) => next.branches.push(branch)
      :test(test) => next.tests.push(test)
    }
  }

  next
}

pub fn toggled(filter: Filter, choice: Choice) -> Filter {
  chosen = chosen_in(filter)
  others = chosen.filter(other => other != choice)
  with_choices(filter, if chosen.has(choice) { others } else { others + [choice] })
}

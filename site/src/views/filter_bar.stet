// Shows what's chosen, and finds more to choose by typing.
import icons { Icon }
import text_search
import unicode
import widgets/combobox { MultiSelect, Option }
import ../board
import ../rules/choice { Choice, all_choices, with_choices }
import ../rules/filter { Filter }

pub view FilterBar() {
  var search = ""
  live matches = choices_matching(@search)
  live runs = board.columns.sum(column => Int(column.runs.size))

  <div class="filter-bar">
    <Icon name={icons.list_filter}/>
    <div class="choices">
      <MultiSelect
        aria-label="Filters"
        placeholder="Test, branch or machine"
        no_options="Nothing has that name."
        chosen={board.chosen.map(option_for)}
        options={@matches.map(option_for)}
        on.search={@search = value}
        on.change={choose(value)}
      />
    </div>
    <span class="muted count" role="status">
      "{board.failures.size.with_noun("test failure", "test failures")} in {@runs.with_noun("run", "runs")}"
    </span>
    <button
      class="ghost small"
      disabled={board.filter == Filter {}}
      on.click={board.show(Filter {})}
    >
      "Clear filters"
    </button>
  </div>
}

fn choices_matching(search: Str) -> List<Choice> {
  typed = spaced(unicode.trim(search))
  all_choices().filter(choice => text_search.contains(spaced(choice.label()), typed))
}

// A space, an underscore, a hyphen and a slash all match each other.
fn spaced(name: Str) -> Text { name.replace("_", " ").replace("-", " ").replace("/", " ") }

fn option_for(choice: Choice) -> Option { Option { value: choice.id(), label: choice.label() } }

fn choose(options: [Option]) {
  choices = all_choices().filter(choice => options.has(option_for(choice)))
  board.show(with_choices(board.filter, choices))
}

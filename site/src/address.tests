import ./rules/choice { Choice }

test "a filter reads back from its address" (days: Span, picked: List<Choice>) {
  filter = with_choices(Filter { days }, all_choices().filter(choice => picked.has(choice)))
  expect read_filter(days_text(days), choices_text(filter)) == filter
}

test "no two choices share an id" {
  expect Set.of(all_choices().map(choice => choice.id())).size == all_choices().size
}

test "nonsense in an address is ignored" {
  expect read_filter(each("", "5", "a-b", "-1-4", "0-112"), "nobody..") == Filter {}
  expect read_filter("9-3", "atlas.atlas.x")
    == Filter { days: Span { first: 3, last: 9 }, machines: [:atlas] }
}

test "any order but cost is the default" {
  expect read_order("cost") == :costliest_first
  expect read_order(each("", "Cost", "costs", "ongoing")) == :ongoing_first
}

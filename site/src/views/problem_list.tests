import test_tabs { css, open_tab }
import ../model

with test_tabs

test "the search tests are one problem, with their joint figures" {
  own = model.entries().filter(it => it.test.area == "search" and it.cause == :unreliable)
  waiting = own.sum(it => it.waiting).with_commas()
  rerunning = own.sum(it => it.rerunning).with_commas()
  dates = "{model.date(own[0].day)} – {model.date(own[own.size - 1].day)}"

  tab = open_tab("/")
  expect tab.texts(
    css(".problem:first-child :is(.title, strong, .kind, .reach, .members, .split-up)")
  )
    == [
      "3 search tests",
      model.cost_text(own),
      "Unreliable test",
      "{Set.of(own.map(it => it.hash)).size} commits, {dates}",
      "autocomplete + facets + reindex",
      "{waiting} waiting, {rerunning} rerunning",
    ]
}

test "the whole list is in order, and adds up to the total" {
  tab = open_tab("/")
  expect tab.count(css(".problem")) == 8
  tab.click(css(".more"))
  minutes = tab.texts(css(".problem strong")).map(text => model.number_in(text))
  expect minutes.reversed().is_sorted() and minutes.sum() == model.cost(model.entries())
}

test "clicking a problem leaves just its minutes on the board" {
  set_time_limit(120s)
  tab = open_tab("/?days=0-90&only=main")
  tab.click(css(".more"))
  for place, minutes in tab.texts(css(".problem strong")).first_items(12) {
    tab.click(css(".problem:nth-child({place + 1}) .title"))
    expect tab.texts(css(".total strong, .problem strong")) == [minutes, minutes]
    expect tab.is_visible("Costliest commit") and tab.count(css(".exhibit")) == 1
    tab.click("Show all problems")
  }
}

test "dates with no failures have nothing to fix" {
  tab = open_tab("/?days=0-0&only=labels")
  expect tab.is_visible("Nothing failed here, so there's nothing to fix.")
}

test "the meters draw each problem's waiting and rerunning to one scale" {
  tab = open_tab("/")
  minutes = tab.texts(css(".split-up")).flat_map(text => {
    [model.number_in(text), model.number_in(text.cut_text("waiting, ").1 else "")]
  })

  pixels_per_minute = tab.bounding_boxes(css(".meter"))[0].width / F64(minutes[0] + minutes[1])
  for place, box in tab.bounding_boxes(css(".meter i")) {
    expect (box.width - F64(minutes[place]) * pixels_per_minute).abs() < 0.1
  }
}

test "a short list ends with the commit that cost most" {
  entries = model.entries().filter(it => it.test == :upload and it.cause == :bad_machine)
  by_commit = entries.group_by(it => it.hash).values()
  hash = by_commit.sorted_by(own => -model.cost(own))[0][0].hash
  expect open_tab("/?only=upload.bad_machine").texts(css(".example code")) == [hash]
}

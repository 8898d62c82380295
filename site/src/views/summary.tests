import test_tabs { css, open_tab }
import ../model

with test_tabs

test "the total is every rerun's minutes, counted once" {
  reruns = model.commits().flat_map(commit => commit.runs[1..].list())
  waiting = reruns.sum(run => Int(run.waiting))
  running = reruns.sum(run => Int(run.running))

  tab = open_tab("/")
  expect tab.texts(css(".total .figure > *")) == [
    "{(waiting + running).with_commas()} min",
    "{(F64(waiting + running) / 60.0).to_fixed(1)} hours",
  ]
  expect tab.texts(css(".total small"))
    == ["{waiting.with_commas()} min waiting, {running.with_commas()} min rerunning"]
}

test "each cause shows its minutes, and a click shows only those until it's clicked again" {
  entries = model.entries()
  tab = open_tab("/")
  figures = tab.texts(css("button.tile strong"))
  for cause in Cause.all {
    own = entries.filter(it => it.cause == cause)
    percent = model.percents(entries)[Int(cause)]
    card = ".tile.cause-{cause.name}"
    expect tab.texts(css("{card} .figure > *")) == [model.cost_text(own), "{percent}%"]

    tab.click(css(card))
    expect tab.texts(css(".total strong")) == [model.cost_text(own)]
    expect tab.texts(css("button.tile strong")) == figures and tab.count(css(".left-out")) == 2
    tab.click(css(card))
    expect tab.texts(css(".total strong")) == [model.cost_text(entries)]
  }
}

test "three shares that would each round up still add up to 100" {
  expect open_tab("/?history=2&days=23-24").texts(css("button.tile .figure > *"))
    == ["133 min", "13%", "676 min", "66%", "222 min", "21%"]
}

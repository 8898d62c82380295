# Build Health Board

When builds keep failing, a team needs to know which tests to fix first. This dashboard sorts
failures into unreliable tests, real breakages and bad build machines, gathers them into likely
problems, and shows how much waiting and rerunning each problem caused.

It runs in the browser, with no server. It doesn't read real builds, but invents sixteen weeks of
commits, runs and retries for an imaginary shop.

## Start it, and find what to fix first

Run this at the top of the project, and open the address that it prints.

    stet run --watch

1. Add `?history=2` to the address, so that you see the same builds as this example. The first card
   says that 16,061 min were lost to reruns.
2. Find the list "Fix these first". Its problem 1 is "3 search tests", which are unreliable and are
   still failing. Those are the tests to fix first. Press **Evidence** to see the runs behind that
   verdict, and then close it.
3. Tick **Fix** on problem 1. The board says "Fixing 1 problem would have saved 4,420 min, or 28% of
   those shown. Since Dec 14, the ongoing ones would have saved 181 min."
4. Tick problem 2 as well. The figures become 5,801 min, 36% and 321 min.
5. Click the title of problem 3. The board narrows to that problem, and the figures say what your
   two fixes would have saved of its minutes: 60 min, 11% and 0 min.
6. Press **Untick all**, and go Back. The whole board returns, with nothing ticked.

Beside the list are a timeline, a chart of lost minutes, and a grid of passes and failures with a
row for each test, machine and branch. Drag across the timeline to choose dates, or click a row's
name to see just its builds.

## Rules and limits

### Histories

A *history* is a numbered set of invented commits. Every commit is run at least once, every run
tries every test, and a commit's runs all happen on the day that it was pushed. A run after a
commit's first is a *rerun*, and a *failure* is one test failing in one run. The chosen dates and
other *filters* hide some runs and failures, and the rest are *showing*.

**New history** invents another history, and **Answer key** reveals the faults that were planted in
this one. The rates of error below come from the answer keys of histories 0 to 9,999.

### The three classes of failure

Each failure has one class, which is also called its cause. It's worked out from the whole history,
so hiding runs never changes it.

- A failure is a **real breakage** if the test failed on every run of its commit. That's so even if
  nobody reran the commit, or only a bad machine tried it, since nothing shows otherwise.
- It's put down to a **bad machine** if another machine passed the test on that commit, and this one
  was having a *bad day*. That means that other machines passed what it failed on at least 3 commits
  and 12 different tests, and on at least half of its commits that day.
- Otherwise it's an **unreliable test**. So a test is called unreliable only if it both passed and
  failed on the same commit.

Classes can be wrong. Of the failures called real, 13% came from an unreliable test or a bad
machine. Each machine's day is judged alone, and a day with few commits may give too little
evidence. So 6% of the failures that machines caused are blamed on unreliable tests, and 3% of
tests' own flukes are put down to a machine.

### Lost minutes

*Lost minutes* are the wait for a rerun and the time that it runs. A first run is never lost time,
and nor is the wait for a bug to be fixed. So a failure that nobody reran costs nothing, and a
breakage that nobody reran ranks last by cost.

A rerun's minutes count once, however many tests failed. They're charged to the failures in the run
before it, since those caused it. So a machine's minutes are those that its failures caused,
wherever the rerun took place. The failures share the wait evenly, and the running time too, in
whole minutes. Any spare minutes fall to each test in turn. No filter changes a failure's share.

The classes' percentages add up to 100, and each is less than a point from its exact share. Spare
points go to the largest remainders, and on a tie to the leftmost card. With no minutes lost, all
three are 0.

### Groups

Two tests *keep failing together* if both failed in at least 5 runs, and in at least half of the
runs in which either did, leaving out a bad machine's failures. It's enough if that's true of their
unreliable failures alone, whatever else broke them. Such pairs chain into *groups*, and a test in
no pair is a group by itself. No filter changes the groups.

Two bugs at once can join unrelated tests into one group.

### Stretches

A test's *stretch* is a row of two or more consecutive commits of one branch, as long as it can be,
on each of which that test is a real breakage. Other branches' commits and idle days don't interrupt
it, and it comes from the whole history.

A stretch isn't always a bug. In 6% of histories, two flukes in a row make one.

### Problems

A *problem* is one thing that someone would have to fix. Every failure is in exactly one.

- A group's unreliable failures are one problem.
- Stretches with the same branch, first commit and last commit are one problem, and any others are
  separate. Its title ends with the branch. Its row names its first commit, and the branch's next
  commit after its last, or else says "still broken".
- A group's other real breakages are one problem, which is marked "Isolated commits".
- The failures that are put down to a machine are one problem. It's named for the machine, and has
  no line of tests.

A problem keeps its name under any filter. Its title and its line of tests name every test that has
a failure in it, anywhere in the history. A test with none of those failures showing is dimmed, and
marked "(hidden)". The row's minutes, commits and dates count only what's showing.

Two bugs on exactly the same commits are one problem, as happens in 3% of histories. In 0.07%, one
bug's tests have different stretches, and so are separate problems.

### Statuses

Each problem has a *status* as of the end of the last chosen day, unless it hadn't yet failed. The
status is judged from all runs up to then, hidden or not, so no other filter, tick or order changes
it.

- An unreliable problem is *rare* if its failures are on fewer than three commits. Otherwise it's
  *ongoing* if it failed on that day or the six before, and else it's *quiet*.
- A real breakage is *ongoing* while one of its failures is on a branch's latest commit, on however
  few commits. After that it's *rare* if it's "Isolated commits" and its failures are on fewer than
  three commits, and else it's *quiet*. A stretch is never rare, however short.
- A bad machine is *ongoing* until, after that problem's last failure, it has had three runs in a
  row in which no test failed. Then it's *quiet*, even if a test later fails there for another
  cause.

Old commits count toward the three below which a problem can be rare. And since groups and stretches
come from the whole history, a past day is judged with hindsight. A bug on its first commit is
already a stretch, and so is listed first, if the branch's next commit will fail too.

Statuses are guesses. This table gives how often they're wrong, with that hindsight, taking each of
the 112 days as the last. A fault is *live* on the dates that the answer key gives, and a problem
stands for each fault of its own class that has caused one of its failures so far.

| | Live faults with no ongoing problem | Ongoing problems with no live fault |
|-|-:|-:|
| Unreliable tests | 7.2% | 10.5% |
| Real breakages | 0.5% | 25.7% |
| Bad machines | 1.0% | 10.6% |
| All | 6.7% | 11.2% |
| All, as of Dec 20 alone | 7.0% | 2.1% |

Every live bug that was missed had yet to fail a run. Of the breakages wrongly called ongoing, 77%
were never bugs, but flukes or a bad machine's failures that never passed on their commit. No
planted bug is live on Dec 20, so "Broken as of Dec 20" was always one of those.

### The list of problems

**Fix these first** lists each problem that has a failure showing, in one of two orders. A problem's
*cost* is all of its minutes that are showing. Its *recent minutes* are those showing from six days
before the last chosen day, or from the first chosen day if that's later.

**Costliest first** is one list, by cost. **Ongoing first** has a section for each status, and the
problems' numbers run straight through them.

- *Still going on* has the ongoing stretches and then the other ongoing problems, "Isolated commits"
  among them. Each of those goes by recent minutes, with ties in order of cost.
- *Gone quiet* and *Too rare to judge* go by cost, and start folded. They stay as they were left
  until a reload, but can't be folded while nothing listed is ongoing.

### Fixes

Tick **Fix** to see what a repair would have saved. A tick covers the whole of its problem, hidden
tests included. Fixes save a rerun exactly when they cover every failure of an earlier run of that
commit, and each rerun that's saved counts once. Under a filter, the saving is the share of those
minutes that's showing.

A second figure gives the recent minutes that the ongoing ticked problems alone would have saved,
whether or not those problems are listed.

The browser keeps each history's ticks until they're unticked. A tick that was saved on a real
breakage before the board had stretches is ignored.

### Filters and links

- Drag across the timeline or the chart to choose dates. Escape abandons a drag.
- Click a test, branch, machine, class or problem to narrow the board. All but a problem can also be
  found by typing, where a space, an underscore, a hyphen and a slash match each other.
- A problem chooses its class, and its machine or tests. So other real breakages of those tests
  still show.
- The table **Test by test** returns to page 1 when the filters, dates or history change, and keeps
  its sort.
- The history, the filters and the order are in the address, so Back and shared links work. A link
  doesn't carry ticks.

### The grid and the chart

Both have a column for each day. Once 100 runs or fewer are showing, each run has its own column.

A cell's colors are just the classes of its failures that are showing. It's green if something ran
and nothing failed, so never over a failure that's hidden only for its class. But with a test
chosen, a machine's or branch's cell is green even if other tests failed, and is marked "chosen
tests only". With a class chosen, a cell counts the runs that failed for that class, or for the
other classes if it has none.

Rest the mouse on a cell or a bar for its tooltip. The mouse passes through a tooltip to the cells
under it, and a tooltip goes when the history or the filters change. The left and right arrows go
from one failed cell of a row to the next, and with Shift they stop at every cell. A tap on the grid
does just what a mouse click at that point does.

The chart isn't made for paper or forced colors.

### Evidence

Click a failed cell, press Enter on it, or press a problem's **Evidence**, to see every run of those
commits and why each verdict was reached. The reason for "Bad machine" names each machine behind the
failures in question once, in the order of their runs.

### Browsers

The board is written in Stet, whose pages are experimental. It has only been tried in Chromium, and
touch only in Chromium's emulation, not on a real phone.

## What's proved

These are proved of the files named, in site/src/rules, for every history, filter and set of ticks.
The first three are the rules in SPEC.md.

1. **Every failure has the class that the rules give it,** by the definition of a bad day above.
   It's entered once, with its own day, branch and machine. (ledger.stet)
2. **A rerun counts once.** The shares of its wait and of its running time are each even to within a
   minute, and all the shares add up to all the reruns' minutes. (ledger.stet)
3. **A filter only hides.** It gives just the failures that match it, once each, with the class and
   minutes that they have in the whole history, so no rerun counts for more than it took. Singling
   out a problem hides none of its own that were showing. (filter.stet, problems.stet)
4. **Minutes go to the right place.** Each class, day, column and row of the grid gets just its own
   failures' minutes, and waiting is kept apart from rerunning. The percentages are right, apart
   from which class gets a spare point. (totals.stet, columns.stet, grid.stet)
5. **The grid hides no failure, and invents none.** The columns have just the runs that the filter
   lets through, and a cell is green, or has a class's color, just when the rules say.
   (columns.stet, grid.stet)
6. **Two tests share a group exactly when a chain of pairs that keep failing together joins them.**
   (groups.stet)
7. **Every stretch is found, with the right ends.** Its test never passed on that branch from its
   first commit to its last, and passed on the branch's commits just before and after, where there
   are any. It's still broken exactly when the branch has no later commit. (stretches.stet)
8. **Every failure is in the problem that the rules give it, and in no other.** Each problem is
   listed once, with just its own failures that are showing, and has the right tests. Costliest
   first is in order of cost. (problems.stet, roster.stet)
9. **Each problem has the status that the rules give it,** and the right day for its last failure.
   It has them exactly when it has failed by the last chosen day, and they depend only on that day
   and the whole history. (status.stet, recovery.stet)
10. **A real breakage is ongoing until each of its failures' tests has passed on a later commit of
    that branch,** by the last chosen day. This assumes that commits are in date order and that each
    was run. (status.stet)
11. **Each listed problem is in exactly one section, and the sections' minutes add up to "Lost to
    reruns".** Still going on has just the ongoing problems. The sections' order and numbers are
    right, apart from ties on recent minutes. (sections.stet)
12. **Fixes save just the reruns that the rules say,** with or without a filter, and one more tick
    never saves less. (repairs.stet)

The proofs are about calls that return. They also rely on three things that are checked at run time,
as a history is made: a run lists a failed test only once, only a run that failed is rerun, and days
and minutes are in range.

## What's only tested

The proofs don't cover what the page passes to the rules. **That the page works from the whole
history, whatever the filter, is only tested,** and so is that a click keeps the history. That's
what keeps a failure's class and problem, and a problem's title and commits, the same under any
filter, and lets only the last chosen day change a status.

site/src/board.tests compares those, and the totals, groups, sections and savings on the screen,
with a separate, plain model in site/src/model.tests. It does so on over a dozen histories, under
each kind of filter, in both orders, and after each step of some random walks through the page.

These are only tested too:

- That the rules never panic.
- All that the page draws. Page tests read the figures, bars and cells back, and compare most of
  them with the model.
- The counts of runs and commits, a problem's range of dates, the order of the grid's groups, the
  evidence and the table of tests.
- Which cell or bar a finger, the mouse or a key gets, and its tooltip.
- Exactly which filter and order a click or an address gives, and that ticks and folds are kept.
- That a quiet problem is in Gone quiet, and not in Too rare to judge, since `Standings.status`,
  which looks its status up, has no claim.
- The order of problems that tie on recent minutes.
- That the second saving is worked out from just the ongoing ticks and the recent days. Each of its
  steps is proved.
- Which test gets a spare minute, and which class gets a spare percentage point.
- The invented history and its answer key, including that its commits are in date order and that
  each was run.

## Working on the code

    stet test       # runs the tests, some of which need Chromium
    stet prove      # proves the claims
    stet release    # writes a static site to site/dist

| In site/src | What it has |
|-|-|
| rules/ | Plain functions and their claims. Start with ledger.stet. |
| rules/proofs/ | Lemmas that only the proofs use. |
| invent/ | The planting of faults, and the history that's invented from them. |
| board.stet, plan.stet, address.stet | The page's state. |
| app.stet, views/ | What's drawn. A part's styles and tests are beside it, under the same name. |
| views/problems_panel.stet | The list of problems, which draws order_switch, and then ongoing_first or costliest_first. Both of those draw problem_rows, which draws status_line. |
| views/pointing.stet | How a mouse, a key and a finger reach a cell of the grid. |
| views/scroll_anchoring.stet | What stays still on a narrow screen as the list changes height. |
| page_helpers.tests | The helpers that the page tests share. |

The table of wrong statuses comes from `status_scores` in site/src/invent/marking.tests. Run it on
100 histories at a time, to stay within `stet eval`'s limit.

The page uses Stet's look, data table, dialogs, tooltips, multi-select, range slider and icons. The
slider has no setting for what a screen reader says, so views/timeline.stet writes the dates onto
its two fields. These parts were left out:

- **extra/data_table** doesn't suit the grid, a picture of some 4,000 cells that has to follow a
  drag. So each row is a few SVG paths.
- **extra/zoomable** magnifies, but choosing dates works the figures out again.
- **extra/panes** doesn't suit a page that scrolls as a whole, and stacks on a small screen.
- **widgets/tabs** doesn't suit a switch that reorders one list. That's the look's segmented
  buttons, as on the chart.
- **widgets/shortcuts** isn't needed, since the only keys belong to the control that's in use.

# Build Health Board

A build dashboard that separates unreliable tests from real breakages and bad build machines, and
shows how much waiting and rerunning each one caused. It invents sixteen weeks of commits, runs and
retries, and works in the browser with no server. It's written in Stet, whose pages are
experimental, and has only been tried in Chromium.

    stet run --watch    # serves the page, and prints its address
    stet test           # runs the tests, some of which need Chromium
    stet prove          # proves the claims
    stet release        # writes a static site to site/dist

## Using it

- **Fix these first** ranks the likely problems. Tick **Fix** to see what a repair would have saved.
- **Drag across the timeline or the chart** to choose dates. Escape abandons a drag. Once 100 runs
  or fewer are showing, the grid and the chart give each run its own column.
- **Click a test, branch, machine, cause or problem** to narrow the board, or type its name.
- **Click a failed cell,** or **Evidence**, to see every run of those commits and why each verdict
  was reached. In the grid, the left and right arrows and Enter do the same.
- **New history** invents another, and **Answer key** reveals the faults that were planted in it.
- The history and the filters are in the address, so Back and shared links work. Ticks aren't kept.

## The rules, and what's proved

These are proved of the code in site/src/rules, for every history and filter, whenever it returns.

1. **A test is called unreliable only if it both passed and failed on the same commit.** A failure
   is called a real breakage exactly when the test failed on every run of its commit, so a test
   that never passed there is never excused.
2. **A rerun's minutes count once, however many tests failed.** The shares of one run's failures
   add up to the next run's minutes, and all the shares add up to all the reruns' minutes. The
   three causes, the chart's columns and the ranked problems each add up to the minutes of the
   failures that they were given.
3. **Hiding runs never changes how a failure is classed.** Every failure that a filter lets through
   is one from the whole history, with the same class and the same minutes.

These are only tested:

- Whether a run fell on its machine's bad day. Given that, it's proved that a failure is put down
  to the machine exactly when it's a bad day and another machine passed the test.
- Finding the tests that keep failing together. It's proved that two which were found share a group.
- That each failure has the right day, branch and machine, that a filter picks the right ones, and
  that their minutes go to the right cause, column, row and problem.
- What a fix would save, the invented history and its answer key.
- All that the page draws. Page tests read the figures, bars and cells back, and compare most of
  them with a separate, plain model in site/src/model.tests.

## Where the brief was silent

- **Lost minutes** are the wait for a rerun and the time that it runs. A first run is never lost
  time, and nor is the wait for a bug to be fixed, so a failure that nobody reran costs nothing.
- **A rerun is charged to the failures in the run before it,** since they caused it. They share it
  evenly, in whole minutes. So a machine's minutes are those that its failures caused, wherever the
  rerun took place.
- **A failure that nobody reran is a real breakage,** since nothing shows otherwise.
- **A machine has a bad day** when other machines passed what it failed on at least 3 commits and
  12 different tests, and on at least half of its commits that day. On a quiet day there may be too
  little evidence, and the tests are then called unreliable.
- **Two tests keep failing together** if both failed in at least 5 runs, and in at least half of
  the runs in which either did, leaving out a bad machine's failures. Such pairs chain into groups,
  which no filter changes.
- Every run tries every test, and a commit's runs all happen on the day that it was pushed.

## The code

| In site/src | |
|-|-|
| rules/ | Plain functions and their claims. Start with ledger.stet. |
| invent/ | Plants faults, and invents a history from them. |
| board.stet, plan.stet, address.stet | The page's state. |
| app.stet, views/ | What's drawn, each part with its styles and tests. |

It uses Stet's look, data table, dialogs, tooltips, multi-select, range slider and icons. These
parts were left out:

- **extra/data_table, for the pass-and-fail grid.** That's a picture of some 4,000 cells which has
  to follow a drag, so each row is a few SVG paths.
- **extra/zoomable,** since choosing dates works the figures out again, and doesn't magnify them.
- **extra/panes,** since the page scrolls as a whole, and its columns stack on a small screen.
- **widgets/shortcuts,** since the only keys belong to the control that's in use.

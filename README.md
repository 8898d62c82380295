# Build Health Board

A build dashboard that separates unreliable tests from real breakages and bad build machines, and
shows how much waiting and rerunning each one caused. It invents sixteen weeks of commits, runs and
retries, and works in the browser with no server. It's written in Stet, whose pages are
experimental, and has only been tried in Chromium.

    stet run --watch    # serves the page, and prints its address
    stet test           # runs the tests, some of which need Chromium
    stet prove          # proves the claims
    stet release        # writes a static site to site/dist

## What the owner decided, and its limits

The figures are from the answer keys of histories 0 to 9,999.

1. **There are three classes.** A test that never passed on its commit is a real breakage, even if
   nobody reran it or only a bad machine tried it. Of the failures called real, 13% came from an
   unreliable test or a bad machine.
2. **Each machine's day is judged alone.** So 6% of the failures that machines caused are blamed on
   "unreliable" tests, and 3% of tests' own flukes are put down to a machine.
3. **Breakages go by branch and commits.** A test's *stretch* is a row of two or more consecutive
   commits of one branch, as long as it can be, on each of which that test is a real breakage. Other
   branches' commits and idle days don't interrupt it, and it comes from the whole history.
   - Stretches with the same branch, first commit and last commit are one problem, and any others
     are separate. Its title ends with the branch. Its row names its first commit, and the branch's
     next commit after its last, or else says "still broken".
   - The other real breakages are one problem to a group of tests, marked "Isolated commits".
   - Two bugs on exactly the same commits are one problem, as in 3% of histories. Two flukes in a
     row are a stretch, as in 6%. In 0.07%, one bug's tests have different stretches, and so are
     separate problems.
4. **With a test chosen, a machine's or branch's cell is green even if other tests failed.** It's
   marked "chosen tests only".
5. **A problem keeps its name under a filter, and Fix covers all of it.** Its title and its line of
   tests name every test that has a failure in it, anywhere in the history. A test with none of
   those failures showing is dimmed, and marked "(hidden)". The row's minutes, commits and dates
   count only what's showing. A bad machine is named for the machine, and has no line of tests.
6. **Only reruns are lost time.** The wait for a bug to be fixed isn't, so a breakage that nobody
   reran costs nothing, and ranks last by cost.

The owner has accepted these limits too:

- Old commits count toward the three below which a problem can be too rare to judge.
- Two bugs at once can join unrelated tests into one group.
- With a class chosen, a cell counts the runs that failed for that class, or for the other causes if
  it has none.
- The chart isn't made for paper or forced colors.

## What's still going on

Each problem has a status as of the end of the last chosen day. It's judged from all runs up to then,
hidden or not, so no other filter, tick or order changes it. One that hadn't yet failed has none.
But groups and stretches come from the whole history, so **a past day is judged with hindsight.** A
bug on its first commit is already a stretch, and goes first, if the branch's next commit will fail too.

- **An unreliable problem** is *rare* if its failures are on fewer than three commits. Otherwise it's
  *ongoing* if it failed on that day or the six before, and else *quiet*.
- **A real breakage** is *ongoing* while one of its failures is on a branch's latest commit, on
  however few commits. After that it's *rare* if it's "Isolated commits" and its failures are on
  fewer than three commits, and else *quiet*. A stretch is never rare, however short.
- **A bad machine** is *ongoing* until, after that problem's last failure, it has had three runs in
  a row in which no test failed. Then it's *quiet*, even if a test later fails there for another cause.

*Recent minutes* are those showing from six days before the last chosen day, or from the first chosen
day if that's later.

Statuses are guesses. This is how often they're wrong by the answer keys of histories 0 to 9,999,
taking each of the 112 days as the last. A fault is *live* on the dates that the key gives, and a
problem stands for each fault of its own class that has caused one of its failures so far.

| | Live faults with no ongoing problem | Ongoing problems with no live fault |
|-|-:|-:|
| Unreliable tests | 7.2% | 10.5% |
| Real breakages | 0.5% | 25.7% |
| Bad machines | 1.0% | 10.6% |
| All | 6.7% | 11.2% |
| All, as of Dec 20 alone | 7.0% | 2.1% |

Every live bug that was missed had yet to fail a run. Of the breakages wrongly called ongoing, 77%
were never bugs, but flukes or a bad machine's failures that never passed on their commit. No planted
bug is live on Dec 20, so "Broken as of Dec 20" was always one of those. The figures come from
`status_scores` in site/src/invent/marking.tests, run on 100 histories at a time to stay within
`stet eval`'s limit. They have the benefit of hindsight.

## Using it

- **Fix these first** lists the problems that have a failure showing. **Ongoing first** puts each in
  the section for its status. Still going on has the stretches and then the rest, "Isolated commits"
  among them, each by recent minutes, with ties in order of cost. The other two go by all the minutes
  showing, and start folded. They stay as they were left until a reload, but can't be folded while
  nothing listed is ongoing. **Costliest first** is one list.
- Tick **Fix** to see what a repair would have saved, and how many recent minutes the ongoing ticked
  problems alone would have saved, listed or not.
- **Drag across the timeline or the chart** to choose dates. Escape abandons a drag. Once 100 runs
  or fewer are showing, the grid and the chart give each run its own column.
- **Click a test, branch, machine, cause or problem** to narrow the board. All but a problem can
  also be found by typing, where a space, underscore, hyphen and slash match each other. A problem
  chooses its class and its machine or tests, so other real breakages of those tests still show.
- **Test by test** returns to page 1 when the filters, dates or history change, and keeps its sort.
- **Click a failed cell,** or **Evidence**, to see every run of those commits and why each verdict
  was reached. In the grid, the left and right arrows and Enter do the same, and with Shift the
  arrows stop at every cell. A tap on the grid does just what a mouse click at that point does.
  The reason for "Bad machine" names each machine behind the failures in question once, in the order
  of their runs.
- **Rest the mouse on a cell or a bar** for its tooltip. The mouse passes through a tooltip to the
  cells under it, and a tooltip goes when the history or the filters change.
- **New history** invents another, and **Answer key** reveals the faults that were planted in it.
- The history, the filters and the order are in the address, so Back and shared links work. The
  browser keeps each history's ticks until they're unticked, and a link doesn't carry them. A tick
  that was saved on a real breakage before there were stretches is ignored.

## The rules, and what's proved

These are proved of the code in site/src/rules, for every history, filter and set of ticks. The
first three are the brief's.

1. **A test is called unreliable only if it both passed and failed on the same commit.** A failure
   is a real breakage exactly when the test failed on every run of its commit. It's put down to the
   machine exactly when that was having a bad day, as defined below, and another machine passed the
   test. Every failure is entered once, with its own day, branch and machine. (ledger.stet)
2. **A rerun's minutes count once, however many tests failed.** One run's failures share the next
   run's wait and its running time, each evenly to within a minute, and all the shares add up to
   all the reruns' minutes. (ledger.stet)
3. **Hiding runs never changes how a failure is classed.** A filter gives just the failures that
   match it, once each, with the class and minutes that they have in the whole history. Under no
   filter does a rerun count for more than it took. Singling out a problem hides none of its failures
   that were showing. (filter.stet, problems.stet)
4. **Minutes go to the right place.** Each cause and each day gets just its own failures' minutes,
   and waiting is kept apart from rerunning. A failure's minutes are in the column for its run, and
   a grid row adds up those of its test, branch or machine. A cell is never green over a failure
   that's showing, or that's hidden only for its cause, nor where nothing ran. Its colors are just
   the classes of its failures that are showing. The columns have every run that the filter lets
   through, and no other. The causes' percentages add up to 100, and each is less than a point from
   the exact share. With no minutes lost, all are 0. (totals.stet, columns.stet, grid.stet)
5. **Two tests share a group exactly when a chain of tests that keep failing together joins them,**
   as defined below. Two that were unreliable together in 5 runs, and never apart, are one group
   whatever else broke them. (groups.stet)
6. **Every failure is in exactly one problem.** Each problem is listed once, with all of its own
   failures that are showing, and no others. Its tests are just those that have a failure in it
   anywhere in the history. Costliest first is in order of cost. (problems.stet, roster.stet)
7. **Fixes save a rerun exactly when they cover every failure of an earlier run of that commit.**
   Over the whole history, the saving is those reruns' minutes, each counted once. Under a filter,
   it's the share of them that's showing. One more tick never saves less. (repairs.stet)
8. **A stretch's test never passed on that branch from its first commit to its last,** and passed on
   the branch's commits just before and after, where there are any. Every stretch is found, and its
   problem has just the failures in stretches with that branch and those ends. It's still broken
   exactly when the branch has no later commit. (stretches.stet, problems.stet)
9. **Each problem's status and last failure are as defined above,** and it has a status exactly when
   it has failed by the last chosen day. They depend only on that day and the whole history, later
   commits included. (status.stet, recovery.stet)
10. **A real breakage is ongoing until each of its failures' tests has passed on a later commit of
    that branch,** by the last chosen day. The proof assumes that commits are in date order and that
    each was run, which is only tested of the invented histories. (status.stet)
11. **Each listed problem is in exactly one section, that of its status, and the sections' minutes add
    up to "Lost to reruns".** Still going on has just the ongoing problems: first the stretches and
    then the rest, each by recent minutes. The other two sections go by cost, and the numbers run
    straight through. That a quiet problem is in Gone quiet, and not in Too rare to judge, is only
    tested, since `Standings.status`, which looks its status up, has no claim. (sections.stet)

### Where the proofs stop

- They're about calls that return. That the rules never panic is only tested.
- They don't cover what the page passes to the rules. **That it works from the whole history,
  whatever the filter, is only tested,** and so is that a click keeps the history. That's what keeps
  a failure's class and problem, and a problem's title and commits, the same under any filter, and
  lets only the last chosen day change a status. site/src/board.tests compares those, and the totals,
  groups, sections and savings on the screen, with a separate, plain model (site/src/model.tests). It
  does so on over a dozen histories, under each kind of filter, in both orders, and after each step
  of some random walks through the page.

These are only tested too:

- All that the page draws. Page tests read the figures, bars and cells back, and compare most of
  them with that model.
- The counts of runs and commits, a problem's range of dates, the order of the grid's groups, the
  evidence and the table of tests.
- Which cell or bar a finger or the mouse gets, and its tooltip. Touch has only been tried in
  Chromium's emulation, and not on a real phone.
- Exactly which filter and order a click or an address gives, and that ticks and folds are kept.
- That problems which tie on recent minutes stay in order of cost.
- That the second saving is worked out from just the ongoing ticks and the recent days. Each of its
  steps is proved.
- That a rerun's spare minutes fall to each test in turn, and that spare percentage points go to the
  largest remainders, the leftmost card first on a tie.
- The invented history and its answer key.

These are checked at run time, as a history is made, and the proofs rely on them: a run lists a
failed test only once, only a run that failed is rerun, and days and minutes are in range.

## Where the brief was silent

- **Lost minutes** are the wait for a rerun and the time that it runs. A first run is never lost
  time, and nor is the wait for a bug to be fixed, so a failure that nobody reran costs nothing.
- **A rerun is charged to the failures in the run before it,** since they caused it. They share it
  evenly, in whole minutes. So a machine's minutes are those that its failures caused, wherever the
  rerun took place.
- **A failure that nobody reran is a real breakage,** since nothing shows otherwise.
- **A machine has a bad day** when other machines passed what it failed on at least 3 commits and
  12 different tests, and on at least half of its commits that day. On a quiet day there may be too
  little evidence, and the tests are then called unreliable.
- **Two tests keep failing together** if both failed in at least 5 runs, and in at least half of
  the runs in which either did, leaving out a bad machine's failures. It's enough if that's true of
  their unreliable failures alone. Such pairs chain into groups, which no filter changes.
- Every commit is run at least once, every run tries every test, and a commit's runs all happen on
  the day that it was pushed.

## The code

| In site/src | |
|-|-|
| rules/ | Plain functions and their claims. Start with ledger.stet. |
| rules/proofs/ | Lemmas that only the proofs use. |
| invent/ | Plants faults, and invents a history from them. |
| board.stet, plan.stet, address.stet | The page's state. |
| app.stet, views/ | What's drawn, each part with its styles and tests. |

It uses Stet's look, data table, dialogs, tooltips, multi-select, range slider and icons. The slider
has no setting for what a screen reader says, so views/timeline.stet writes the dates onto its two
fields. These parts were left out:

- **extra/data_table, for the pass-and-fail grid.** That's a picture of some 4,000 cells which has
  to follow a drag, so each row is a few SVG paths.
- **extra/zoomable,** since choosing dates works the figures out again, and doesn't magnify them.
- **extra/panes,** since the page scrolls as a whole, and its columns stack on a small screen.
- **widgets/tabs,** since the switch reorders one list. It's the look's segmented buttons, as on the
  chart.
- **widgets/shortcuts,** since the only keys belong to the control that's in use.

# Reviews

The bugs below have since been fixed, and the owner has answered the questions. README.md says what
holds today.

## 2027-01-08, second review, at 32d86ea

**Three bugs, all in pointing at the grid or the chart.** No wrong class, group or total was found.

### Bugs, worst first

1. **On a touch screen, a tap near the last cell tapped opens the wrong evidence.**
   - *Input:* open `?history=2&days=0-27` at 390 by 800, with touch. In the row db/migrations, tap
     the middle of Sep 22's cell, close the evidence, and tap the middle of Sep 23's.
   - *Right answer:* "db/migrations, Sep 23", "159 min lost on 8 commits". README.md says that a
     click on a failed cell shows its commits, and a mouse at the same point does.
   - *What it did:* it opened "db/migrations, Sep 22", "5 min lost on 1 commit", and did so again on
     a further try. That's a bad machine's failure, in place of the day that main broke.
   - *The same two taps elsewhere:* at 820 by 1180, the second opened another test's evidence,
     "orders/cancel, Sep 23". With `days=14-27` on the phone, and a touch of radius 12 px, it opened
     nothing and filtered the board to db/migrations. With all dates showing, Sep 24 opened Sep 22 too.
   - A first tap can also miss near a row's start: with all dates showing on the phone,
     chore/upgrades's failed cell for Sep 1 opened nothing.
   - This was Chromium's emulated touch, and not a real phone. A page test shows it too, with
     `add_touch_screen`, `finger_down` and `finger_up`, on `?history=2&days=0-27&only=migrations`.
2. **A cell's tooltip stops the mouse from reaching the cells under it.**
   - *Input:* open `?history=2` at 1440 by 1000. Rest the mouse on search/autocomplete's cell for
     Sep 24 until its tooltip shows. Move straight down to search/reindex, wait, and click.
   - *Right answer:* search/reindex's tooltip, "failed 7 of 49 runs", and then its evidence, as when
     no tooltip was showing. site/style.css says that the pointer "still has to reach" those cells.
   - *What it did:* search/autocomplete's tooltip stayed, covering three rows, and the click opened
     nothing. A second click worked. A slow move of just one row got through.
3. **After Back, a tooltip keeps the old board's figure.**
   - *Input:* open `?history=2`, and click the card "Real breakages". Rest the mouse on the chart's
     bar for Sep 24, and go Back without moving it.
   - *Right answer:* "Sep 24: 524 min lost", which is what the bar now stands for, or no tooltip.
   - *What it did:* it went on saying "Sep 24: 361 min lost", even when the mouse moved within the
     bar. Likewise search/autocomplete's cell for Sep 21 kept "failed 1 of 44 runs", for 8 of 44.

### What was tried

All on the built page, served from a subfolder, in Chromium. The aim was what the first review left.

- **What's drawn, against a new model** that shares only the invented runs with the page. Under 120
  random filters in histories 200 to 239, the timeline, 4,329 bars in both colorings, the dates under
  them, 119 drags on the chart, 280 evidence sheets and 40 answer keys all agreed. The bars' saved
  parts added up to the stated saving.
- **Input:** taps and finger drags, double clicks, tabbing through the page, the sliders' keys, a
  15-second slide, choosing and removing filters by keyboard, and the table's page size.
- **The browser:** storage that's full or blocked, which both give a warning, widths from 320 to
  2,560 px, dark mode, forced colors and printing. Memory stayed level over 80 new histories.

### For the owner to decide

1. **The chart is blank on paper and in high contrast.** Printed with the default settings, it keeps
   its axes and has no bars, as if nothing had been lost. Forced colors also blank the timeline and
   the legend's colors. The grid survives both. Should either be supported?
2. **With a class chosen, a cell's count of failed runs means two things.** In
   `?history=2&only=breakage`, birch on Sep 21 "failed 2 of 13 runs", though it failed 12. With
   `only=unreliable`, where none of its failures is showing, it "failed 12 of 13 runs". Should the
   first say that 10 more failed for another cause?
3. **Two bugs at once can widen an unreliable problem.** In `?history=90`, number 9 is the unreliable
   "4 db, orders, and shipping tests", though only labels and rates were planted as unreliable. They
   share a group with migrations and cancel, as two bugs were both on main from Dec 2 to 4. It follows
   README.md's rule, and 5 of histories 0 to 999 have such a row. Should it be a stated limit?

## 2027-01-08, at cfe40cc

**No bug found.**

### What was tried

All on the built page, in Chromium.

- **Against a new model of README.md's rules,** which shares only the invented runs with the page.
  After each of some 900 random clicks, drags, ticks and Backs in 66 histories, the problems, their
  order and statuses, both savings, the totals and the table agreed. So did every cell of 1,452 grid
  rows, under 60 random histories and filters.
- **The ticket's seven addresses** list what it says. The model also gives README.md's figures for
  wrong classes, and each class's row of its table of wrong statuses, over histories 0 to 9,999.
- **Edges:** one-day ranges at both ends, sliders that meet, odd and huge numbers in the address, odd
  text in the search, every column's sort, other languages and time zones, a phone and a tablet.
- **Doing things twice, and saved work:** the same click twice and then Back, ticks from two tabs,
  and saved ticks that were cut short.

### For the owner to decide

None of these breaks a rule, but each could mislead someone or cost them something.

1. **Replaying a past day uses hindsight.** In `?history=2&days=0-1`, number 1 is "shipping/rates on
   release", "Broken as of Sep 1", on 1 commit. It's a stretch only because it failed again on
   Sep 2, and its row names a commit of Sep 4. On the day itself it would have been a one-off, folded
   away. Yet "How it works" says that a status is "judged from all runs up to then". Of 180,061 days
   with a live bug, 3,610 are like this. Without hindsight, README.md's 0.5% of live bugs missed
   could be as much as 2.5%. Should a replay use only what was known then, or say that it doesn't?
2. **A branch that's failing now can be folded away,** as the last ticket asked. In `?history=2787`,
   orders/export_csv failed both runs of main's latest commit, and Still going on doesn't show it. In
   `?history=142&days=0-15`, auth/reset_password is a live, planted bug, and is "Too rare to judge".
   Should the folded heading say when it holds a branch's latest commit?
3. **Old flukes can make a new one "Broken".** In `?history=96`, number 3 is "Broken as of Dec 20"
   because it has 6 commits since Sep 1, though no bug is behind it. Of histories 0 to 9,999, 107
   have such a row on their first screen. Should only recent commits count toward the three?
4. **The evidence names one bad machine where there are two.** In
   `?history=0&days=0-44&only=one_click`, open feat/one-click's last cell and find commit 68904f6.
   Eight failures in run 3 are put down to delta, but the only reason given is "birch was having a
   bad day". The same commit's reset_password is a "Real breakage", though only those two sick
   machines tried it, which README.md allows.
5. **"Untick all" can't be undone, and takes ticks that aren't listed.** In history 2, tick 1 and 2,
   click problem 3, and press it. Back brings their rows back, but not their ticks.

# Reviews

## 2027-01-08, at cfe40cc

**No bug found.**

### What was tried

All on the built page, in Chromium.

- **Against a new model of README.md's rules,** which shares only the invented runs with the page.
  After each of some 900 random clicks, drags, ticks and Backs in 66 histories, the problems, their
  order and statuses, both savings, the totals and the table agreed. So did every cell of 1,452 grid
  rows, under 60 random histories and filters.
- **The ticket's seven addresses** list what it says. The model also gives README.md's figures for
  wrong classes, and each class's row of its table of wrong statuses, over histories 0 to 9,999.
- **Edges:** one-day ranges at both ends, sliders that meet, odd and huge numbers in the address, odd
  text in the search, every column's sort, other languages and time zones, a phone and a tablet.
- **Doing things twice, and saved work:** the same click twice and then Back, ticks from two tabs,
  and saved ticks that were cut short.

### For the owner to decide

None of these breaks a rule, but each could mislead someone or cost them something.

1. **Replaying a past day uses hindsight.** In `?history=2&days=0-1`, number 1 is "shipping/rates on
   release", "Broken as of Sep 1", on 1 commit. It's a stretch only because it failed again on
   Sep 2, and its row names a commit of Sep 4. On the day itself it would have been a one-off, folded
   away. Yet "How it works" says that a status is "judged from all runs up to then". Of 180,061 days
   with a live bug, 3,610 are like this. Without hindsight, README.md's 0.5% of live bugs missed
   could be as much as 2.5%. Should a replay use only what was known then, or say that it doesn't?
2. **A branch that's failing now can be folded away,** as the last ticket asked. In `?history=2787`,
   orders/export_csv failed both runs of main's latest commit, and Still going on doesn't show it. In
   `?history=142&days=0-15`, auth/reset_password is a live, planted bug, and is "Too rare to judge".
   Should the folded heading say when it holds a branch's latest commit?
3. **Old flukes can make a new one "Broken".** In `?history=96`, number 3 is "Broken as of Dec 20"
   because it has 6 commits since Sep 1, though no bug is behind it. Of histories 0 to 9,999, 107
   have such a row on their first screen. Should only recent commits count toward the three?
4. **The evidence names one bad machine where there are two.** In
   `?history=0&days=0-44&only=one_click`, open feat/one-click's last cell and find commit 68904f6.
   Eight failures in run 3 are put down to delta, but the only reason given is "birch was having a
   bad day". The same commit's reset_password is a "Real breakage", though only those two sick
   machines tried it, which README.md allows.
5. **"Untick all" can't be undone, and takes ticks that aren't listed.** In history 2, tick 1 and 2,
   click problem 3, and press it. Back brings their rows back, but not their ticks.

# Reviews

## 2027-01-09, at e632623

Two small bugs. I found no wrong weight, false "converged" or panic.

### What I tried

All of it was on the page, in Chromium.

- The ticket's eight cases, and totals that are oddly written or at their limits.
- 667 random surveys with gaps, caps, conflicting or extreme shares, and totals. Each file was checked
  in exact fractions for its verdict, cap, equal weights, rounding and effective sample size, and
  against the page's estimate. None was wrong.
- 1,354 surveys whose shares came from known weights, with gaps or with a cap that just fits. Six
  didn't converge in time, and none was called stuck.
- Stray quotes, byte-order marks, decimal commas, a repeated heading row and pasting an export back.
- Marks and merges through edits and reloads, changes during Play, and data too large to save.
- 50,000 and 50,001 responses, 12 traits, 2,000 categories, 600 columns and 50,000 stray answers.
- Long names in the mosaic, on screens from 360 to 1,280 pixels wide.

### Bugs

1. **The longest run freezes the page for minutes, where README.md says 30 seconds.**
   - Input: 50,000 responses with traits `T0` to `T11`, each drawn evenly from `a`, `b`, `c` and `d`,
     so nearly every row is a different combination. `T1` copies `T0`, except in every 1,000th row.
     Every share is 25, but for `T1,a,24.6` and `T1,b,25.4`. Paste it, and choose a tolerance of 0.01.
   - Right: README.md gives "30 seconds and 850 MB if the run needs all 300 rounds" for this size.
   - Seen, on the site from `stet build`: those 300 rounds took 98 and 152 seconds in two tries, and
     left a heap of 1.3 GB. The paste before them, of 166 rounds, took 56 and 60 seconds. A short run
     of this size took 2.5 to 6 seconds here, against README.md's 2.
   - A cap is enough to meet a long run. With 12 unrelated traits, each drawn from `a`, `a`, `b`, `c`
     and `d`, and shares of 25, a cap of ×3 froze the page for 45 to 74 seconds. A reload froze it
     again, since the cap is saved. Plain JavaScript did the same 130 rounds in 12 seconds.
2. **In a table of one column, ditto marks swallow rows and aren't refused.**
   - Input: the six lines `Region`, `Town`, `"`, `Hills`, `"` and `Hills`, with the shares
     `Region,Town,50` and `Region,Hills,50`.
   - Right: a refusal, as with a second column. README.md says that two stray quotes, such as ditto
     marks, "are refused if they'd turn whole rows into one cell".
   - Seen: the five rows were raked as three responses, and exported as converged. The page does warn
     that a cell runs over several lines. The file and the note don't.

### For the owner to decide

Each of these follows README.md or is left open by it, but could hurt a user.

1. **Mistyped percentages can pass for head counts, with no notice.** `Region;Town;45,125` and
   `Region;Hills;24,875`, with a category forgotten, are raked to 64.5% and 35.5%, though `45,12` and
   `24,88` are refused for adding up to 70. `4500` for 45.00, beside `55`, is raked to 98.8%.
2. **Ordinary totals turn a converged run into `weights-not-converged.csv`.** On the example survey,
   each of the eight totals that I tried from 1,298 to 30,000 did. With a tolerance of 0.01, so did
   250,000. The dialog says that rounding did it, but not what to do. The ticket didn't ask for this.
3. **A small total can be missed by a lot.** Seven in Town and three in Hills, with even shares and a
   total of 20, add up to 16. The dialog gives both figures, but counts made from the file are short.
4. **Replaced data can't be brought back,** and nor can a draft after Escape. A paste also clears the
   plan and the total for good.
5. **A small average reads as zero.** Arsenic of 0.001, three times in Town, and 0.008 once in Hills,
   shows "0.00 ± 0.00" and "0.00 above the unweighted 0.00". It moved from 0.00275 to 0.0045.
6. **One typo can change how a whole column is read.** `1,200`, `15,000`, `800` and `12,00` average
   207.1. The only sign is the hint "Reads “1,200” as 1.2".
7. **A real answer of `NA` can't be estimated.** `NA`, `EU`, `NA` and `AS` are estimated "among the 2
   who answered". Only a trait can make it a category.
8. **The guard against formulas changes categories.** `-18 ans` and `+60 ans` are exported as
   `'-18 ans` and `'+60 ans`, so the file no longer matches its own shares. A `'` can also go inside a
   cell, as in `dry,'-ish`.
9. **A rare category can be far off and still "on target",** since the tolerance is in points. One
   remote response in 2,000, with a target of 0.14%, keeps about a third of its due weight.
10. **Columns' names still break mid-word,** as the ticket found for rows. With five districts as
    columns, on a screen 1,280 pixels wide, "Kaberamai / do" runs into "Nakapiripir / it".

## 2027-01-09, a second look, at e5e8019

Two more small bugs. I found no panic or false "converged", and no wrong weight but for the rows
lost in bug 2. The code hasn't changed since the review above, so its findings still stand.

### What I tried

All of it was on the page, in Chromium, and aimed at what the review above left out.

- About 3,700 random actions, in three long sittings, one on the site from `stet release`. They mixed
  pastes, edits, reloads, merges, splits, marks, caps and going back to a plan, with categories such
  as `A + B`, `No answer` and `(blank)`. A separate model checked 1,778 of the files for their verdict
  and equal weights, and against the headline and the table of plans. None was wrong.
- Opening 36 files: each kind of line ending, UTF-16, Latin-1, empty, cut short, with wrapped
  headings, and with one separator inside the cells of another.
- Tooltips during Play, double clicks, clicking the timeline, reordering by keyboard, searching and
  paging the groups while the plan changes, 35 tried plans, and traits named `__proto__` or `<b>`.
- Leaving the page and coming Back, a browser that blocks storage, dark mode, Arabic names, and
  Export on a phone.
- Up to 40 traits, and pasting, editing and marking 50,000 rows. The longest wait was 12 seconds.
- The gap that README.md names in the order of the traits, and blanks beside conflicting targets.

### Bugs

1. **A tile's tooltip keeps an earlier step's figures while the run plays.**
   - Input: on the example survey, press Play, point at the top left tile during step 1, and stay on
     it until the run ends.
   - Right: "Town, 18–24: 9 responses, ×2.05 on average, 3.8% of all the weight", or else no tooltip.
     README.md says to point at a tile for its figures, and that pointing always gives its weight.
   - Seen: under "Settled after 11 steps", the tile reads ×2.05 and its tooltip still says "×0.70 on
     average, 1.3% of all the weight". So a group that counts double is said to count less. Moving
     within the tile doesn't mend it, though leaving it does. A tile reached by keyboard does the same.
2. **In a file whose lines end in a lone CR, ditto marks swallow rows and aren't refused.** That's
   how old Mac programs save CSV, and the page otherwise reads it well. Unlike bug 2 above, this
   table has two columns.
   - Input: by "Open a file", the six lines `Region,Water`, `Town,yes`, `Town,"`, `Hills,no`, `Town,"`
     and `Hills,no`, each ending in CR, with the shares `Region,Town,50` and `Region,Hills,50`.
   - Right: a refusal, as README.md says, and as the same lines get with LF or CR LF.
   - Seen: the five rows were raked as three responses, and exported as converged. The page does warn
     that a cell runs over several lines. The file and the note don't.

### For the owner to decide

1. **With gaps, the order of the traits can matter by more than README.md's "a little".** Take 5
   `Town,Young`, 70 `Town,Old`, 5 `Town,`, 10 `Hills,Young`, 2 `Hills,Old` and 8 `Hills,`, with the
   ticket's shares. Town's blanks weigh ×1.11 if Region goes first, and ×0.83 if Age does. If the
   blanks said no and the rest yes, the headline is 81.9% or 86.0%. With a cap of ×3.2, one order is
   stuck and the other converges. Neither the page nor the note warns that order matters.
2. **One blank can turn conflicting targets into "Converged".** Add the row `Hills,,yes` to "Targets
   that can't agree". It settles by giving that one response a quarter of all the weight, and the 16
   who farm in Town ×0.002 each. The headline goes from 64.0% to 73.0%, and the warning of a conflict
   goes. The signs left are the weights themselves, and an effective sample size of 15.
3. **Names that look the same can stop the process, with no hint of why.** If one table has two
   spaces in `Farm villages`, or a space that doesn't break, the stop says both that "Farm villages"
   has no respondents and that it has no share. Merging the two gets past it.
4. **The advice can name a cap that can't be set.** With 999 in Town, one in Hills, shares of 80 and
   20 and a cap of ×8, Hills "needs a cap of at least 199.0". Caps end at 100, and merging isn't
   suggested.
5. **A sound CSV can be refused for a fault that it doesn't have.** Under the headings
   `Region,Source (well;tap;river)`, the rows `Town,well;tap` and `Hills,well;river` and
   `Town,tap;river` get "Line 2 has 2 cells, but the headings have 3". There's no way to say that the
   separator is a comma.
6. **"Find a group" matches inside words,** so on the example survey `Men` lists the women too. A
   search also lasts through a paste, and can leave the new data's table at "No results".

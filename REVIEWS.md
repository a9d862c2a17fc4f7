# Reviews

## 2027-01-09, at 5219ac2: no bug found

### What I tried, in the built program
- 4,000 random jobs, against a model of my own written from SPEC.md and NOTES.md. It read both pages
  back, and checked the pieces, segment outlines and nesting, turning, the old estimate, who runs
  short, which row is on which length, and which jobs are refused. All agreed, 3,124 with both pages.
- 4,000 jobs at the ends of every range. Each was answered or refused, with no crash or hang.
- Files that were empty, cut short, doubled or in another encoding; repeated keys; odd numbers; and
  names with line breaks, escapes, emoji or the report's own wording.
- The job through a link or a pipe, the report piped back in, a full disk, and eight runs at once.
- In a scratch copy, an estimator that raises, dies, prints, answers below zero or leaves colors out.
  Each failure exits with 3, and `--buy` still answers.
- Customers who are each measured separately, all in one color: 3,000 take under 2 s, and 10,000 about
  7 s. Time grows with the square of the number of sizes.

### For the owner to decide
These follow the rules as they're written, but could hurt someone.
1. **A large waist on one-way fabric can't have a one-piece band.** In examples/carnival.json, give the
   waistband `one_piece` and size L a 130 cm waist. The whole job is refused, since crimson is one-way.
   Setting `one_piece` to false, as the message suggests, changes it for every size and color. This is
   the open question in NOTES.md.
2. **The wash never narrows the cloth,** as the ticket for `--buy` asked. But most strips take the whole
   usable width: examples/bolts.json cuts 148.0 cm strips from 148.0 cm of washed gold. If real cloth
   narrows at all, those can't be cut. Giving the washed width as `width_cm` avoids it, though that
   also raises the old estimate.
3. **Turning segments can make `--buy` refuse a job that could be cut.** Take one skirt with a 76 cm
   waist and a 360-degree tier, 37 cm deep, in 2 segments (seam 1, hem 2), on 112 cm cloth with 1 cm
   selvages and `bolt_cm` 100. It's refused for a 102.2 cm row, because the segments were turned to
   save 2 cm. With `one_way` true, it buys 1.521 m. This takes very short bolts, and the message doesn't
   say which piece is at fault.
4. **Two sizes whose names look alike still look alike on the page.** With sizes `"M"` and `"M\u200b"`
   (a pasted zero-width space), both have a "M flare (tier 2)", and only their measurements tell them
   apart. With `"M"` and `"M "`, the labels differ by one space. Numbering the tiers doesn't help here.

## 2027-01-09, at b8182d2: no bug found

A second look, where the review above didn't go. Its four cases still stand, as the code is the same.

### What I tried, in the built program
- 2,000 everyday jobs, each run again with one thing changed. Reordering or merging orders never
  changed what to buy, an extra skirt never lowered it, and a first shelf length or less shrinkage
  never raised it. In three pairs, wider cloth or allowing turns raised it (see case 7).
- 300 jobs without `one_piece`, against a build from before that field. Both pages were identical.
- 204 jobs built so that the old estimate is exactly enough. None was called short.
- Numbers that could be misread, such as `76.25`, `"76,5"`, `7.6e1` and 2^64 + 76, and keys repeated
  through an escape. Each was read exactly or refused. Names with NUL, Unicode line separators, Hebrew
  or 5,000 letters got through Python in the C locale, and left the page's lines in place.
- Starting it through a link, from a moved folder, with odd file names, with no environment, with
  misleading `PYTHON*` settings, and beside a stray estimator.py. The answer was the same.
- Stopping, pausing or killing it partway, replacing the job meanwhile, and a slow reader. It only
  exited with 0 after a whole report, and left no Python running.
- Large jobs of other kinds: 100,000 orders, 2,000 colors, 300 tiers and 100,000 shelf lengths each
  take under 3 s. The slowest was `--buy` for 10,000 sizes on 10 m bolts, at 17 s.

### For the owner to decide
These too follow the rules as they're written.

5. **One sideways band can nearly double the cloth, and call an order short that needn't be.** Take a
   single `one_piece` tier (fullness 1, 4 cm deep, seam and hem 1) on 112 cm cloth with 1 cm selvages,
   for one skirt with a 120 cm waist and twenty with 102 cm. The report says 2.360 m, SHORT of the old
   1.280 m, with 18 bands missing, and `--buy` buys 2.360 m. But all twenty 104 x 6 cm bands would fit
   beside the 6 x 122 cm one, in 1.220 m. Only one is put there, since pieces aren't stacked. The
   ticket's cases ask for that, but one pass was agreed to be enough before there were sideways bands.
6. **A one-piece strip that's longer than a bolt is refused without saying which, or what to change.**
   In examples/bolts.json, give the frill `one_piece`, and gold a `bolt_cm` of 1000. The report accepts
   it, and `--buy` says only "a row of gold is 1234.4 cm long, and doesn't fit on a bolt (970.0 cm once
   washed)". The ticket wants a strip that can't be cut in one piece named by size, tier and color,
   with a remedy, but also has `--buy` treat its rows like any others. NOTES.md follows the second.
7. **Cloth that may be turned can cost more than the same cloth marked one-way.** Take a band (fullness
   1.05), a 720-degree tier in 6 segments, and ruffles of 1.5 and 1.25 (seam 1, hem 2), on 140 cm cloth
   with 1 cm selvages. Order 29 skirts with a 64 cm waist and depths [4, 31, 13, 25], and 24 with 76 cm
   and [4, 33, 15, 27]. `--buy` lists 214.729 m, or 210.289 m with `one_way` true. The larger segments
   are turned to save cloth in rows of their own, when upright they'd share rows with the smaller ones.
   It's rare: 2 of 1,903 such pairs, and about 2% each time.

# Reviews

## 2027-01-09, at 5219ac2: no bug found

### What I tried, in the built program
- 4,000 random jobs, against a model of my own written from SPEC.md and NOTES.md. It read both pages
  back, and checked the pieces, segment outlines and nesting, turning, the old estimate, who runs
  short, which row is on which length, and which jobs are refused. All agreed, 3,124 with both pages.
- 4,000 jobs at the ends of every range. Each was answered or refused, with no crash or hang.
- Files that were empty, cut short, doubled or in another encoding; repeated keys; odd numbers; and
  names with line breaks, escapes, emoji or the report's own wording.
- The job through a link or a pipe, the report piped back in, a full disk, and eight runs at once.
- In a scratch copy, an estimator that raises, dies, prints, answers below zero or leaves colors out.
  Each failure exits with 3, and `--buy` still answers.
- Customers who are each measured separately, all in one color: 3,000 take under 2 s, and 10,000 about
  7 s. Time grows with the square of the number of sizes.

### For the owner to decide
These follow the rules as they're written, but could hurt someone.
1. **A large waist on one-way fabric can't have a one-piece band.** In examples/carnival.json, give the
   waistband `one_piece` and size L a 130 cm waist. The whole job is refused, since crimson is one-way.
   Setting `one_piece` to false, as the message suggests, changes it for every size and color. This is
   the open question in NOTES.md.
2. **The wash never narrows the cloth,** as the ticket for `--buy` asked. But most strips take the whole
   usable width: examples/bolts.json cuts 148.0 cm strips from 148.0 cm of washed gold. If real cloth
   narrows at all, those can't be cut. Giving the washed width as `width_cm` avoids it, though that
   also raises the old estimate.
3. **Turning segments can make `--buy` refuse a job that could be cut.** Take one skirt with a 76 cm
   waist and a 360-degree tier, 37 cm deep, in 2 segments (seam 1, hem 2), on 112 cm cloth with 1 cm
   selvages and `bolt_cm` 100. It's refused for a 102.2 cm row, because the segments were turned to
   save 2 cm. With `one_way` true, it buys 1.521 m. This takes very short bolts, and the message doesn't
   say which piece is at fault.
4. **Two sizes whose names look alike still look alike on the page.** With sizes `"M"` and `"M\u200b"`
   (a pasted zero-width space), both have a "M flare (tier 2)", and only their measurements tell them
   apart. With `"M"` and `"M "`, the labels differ by one space. Numbering the tiers doesn't help here.

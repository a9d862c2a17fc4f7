# Notes

## Rules that must always hold
1. Every piece that the skirts need is in the cutting rows exactly once, stacked or not.
2. Every piece lies within its row and the fabric's usable width, and no two pieces overlap.
3. Pieces on one-way fabric are never turned, even a `one_piece` strip that's too long to go across.
4. A ruffle's strips reach its full length after all the joining seams are taken off.
5. If I buy what `--buy` lists and wash it with my shelf's cloth, I can cut every piece exactly once.
   The report's cutting length does the same for one unbroken length that doesn't shrink.
6. A color is called short exactly when the old estimate wouldn't have covered its rows, and every
   order that would have lost a piece is named. Bolts, the shelf and shrinkage play no part in that.
7. With `--buy`, every row lies whole on exactly one length, and no length is given more than it
   holds once washed.
8. Every bought length has a row on it, and a cut length one step shorter wouldn't hold its rows.
9. A `one_piece` tier is exactly one strip in every skirt.
10. Where both can be cut, a fabric that may be turned never has a longer cutting length than the same
    fabric marked one-way.

## Other rules
- Without `--buy`, each color is one unbroken length of one fabric, which doesn't shrink and isn't
  rounded to a shop's units. If any fabric has `bolt_cm`, `step_cm`, `shelf_cm` or `shrink_percent`,
  even as an empty list or at its default, the report ends by saying that they aren't counted.
- Shrinkage is the only margin. Nothing is added for flaws, matching a print or a gap between pieces.
- The old estimate counts gathering and the allowances at the top and bottom of each tier, but no
  joining seams, and divides by the whole width, selvages included.
- The old estimate is rounded up to a whole centimeter. Exactly enough cloth isn't a shortfall.
- To say who runs short, the rows are cut as they're listed, and later orders in the file lose first.
- Each tier is sewn to the finished lower edge of the one above, which for a ruffle is its full
  length. Those edges are rounded up to a millimeter.
- Every tier is a closed ring, so a ruffle has as many joining seams as strips, even with one strip.
- Each skirt has strips of its own. Without `one_piece`, they're full widths, and then a remainder. A
  remainder that would show under 10 cm (or under half a strip, on narrow fabric) borrows from the
  strip before it.
- A `one_piece` strip is the tier's full length, plus a seam allowance at each end. If that fits the
  usable width, even exactly, it's cut across, though turning it might save cloth. Otherwise it lies
  sideways, and takes its place in the rows like any piece. The old estimate ignores `one_piece`.
- A `one_piece` strip that's too long to go across refuses the job if the fabric is one-way, or if its
  depth and allowances don't fit across either. The message names its size, tier and color, and says
  what could be changed.
- `one_piece` is only `true` or `false`, with no quotes. On a circle tier, even `false` refuses the job.
- A `Cut size` is measured upright, so a strip's has the way round the skirt first, however it lies.
- Rows go from the longest pieces to the shortest, and shorter pieces fill the width that's left.
  A row is never rearranged once it's filled.
- Only a row whose first piece is a sideways `one_piece` strip has stacks. Each place across it holds
  as many of one piece, end to end from the row's start, as fit in the row. An exact fit counts. One
  stack is filled before the next is begun, and stacking plays no part in which way pieces face.
- A line counts all its pieces, and gives the size of one. If its deepest stack has two or more, it
  ends with that, as in `sideways, stacked 2 deep`. `head to tail` is only said of two stacks or more.
- Segments may turn on fabric that isn't one-way, even across the grain. Strips are never turned,
  apart from a `one_piece` strip that's too long to go across.
- The segments of one size and tier in one color are all laid one way: upright, head to tail or
  sideways, whichever would take the least cloth in rows of their own. A tie leaves them upright.
- The color's rows are then compared with those that have every segment upright, apart from any that
  are too wide for that. If those have a shorter cutting length, both the report and `--buy` use
  them. A tie keeps the turned rows. Bolts, the shelf and shrinkage play no part in the choice.
- A segment that doesn't fit the fabric refuses the whole job. It's never split into more segments.
- In the row where the old estimate runs out, a piece whose own end is within the cloth isn't
  missing, even if the rest of its stack is.
- Two sizes, two colors or two orders whose names are the same once spaces and invisible characters
  are left out refuse the job, even if no order uses them. Those characters are Unicode's white space
  and its default ignorable code points. The message gives the section and both spellings.
- An unknown field, a name with nothing visible in it, or a size, color or order that's listed twice,
  refuses the job. So does `null` for an optional field: leave the field out instead.
- A length or a percentage may be written in quotes, as in `"step_cm": "5"`.
- Pieces are labeled by size and tier. If two labels would read alike, apart from case and spacing,
  as when tiers share a name, then every tier gets its number from the waist: "M frill (tier 2)".
- So that the arithmetic stays exact, a job is refused if one edge or piece is over 1,000 km, a number
  or a count of alike pieces is over a billion, or one color's rows come to over a billion km.

### With `--buy`
- The rows are the report's. They fill the shelf's lengths in their listed order, and then new bolts.
- To fill a length, go through all the remaining rows in order, and take each one that still fits in
  the washed length. An exact fit counts. No other arrangement is tried.
- Every length, owned or bought, loses `shrink_percent`, and what's left is rounded down to a
  millimeter. The width doesn't change.
- A shelf length that gets no row isn't used. One that gets any is counted in full.
- Only the last bolt may be bought shorter, as the least multiple of the step that holds its rows
  once washed. If that's a whole bolt or more, the whole bolt is bought. Without `bolt_cm`, all the
  rows left after the shelf go on one cut length.
- A row left after the shelf that's longer than a washed bolt refuses the job. The message names the
  color, and the first such row's length and first piece, and says what could be changed for that
  kind of piece. It only suggests `one_way` for a sideways segment that would fit a bolt upright, and
  only if every piece in that color fits across upright.
- Rows are numbered from 1 on each length, and measured from its start. Shelf lengths are numbered by
  their place in the list, and never grouped. Consecutive whole bolts with the same rows are shown
  once, so a billion alike rows are answered at once.
- The old estimator isn't asked, so its failure can't stop `--buy`.

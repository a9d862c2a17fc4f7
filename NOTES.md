# Notes

## Rules that must always hold
1. Whoever buys what `--buy` lists, and washes it with the shelf's cloth, can cut every piece exactly
   once: each row lies whole on one length, and no length is given more than it holds once washed.
   The report's cutting length does the same for one unbroken length that doesn't shrink.
2. Every piece lies within its row and the fabric's usable width, and no two pieces overlap.
3. Pieces on one-way fabric are never turned, even a `one_piece` strip that's too long to go across.
4. A ruffle's strips reach its full length after all the joining seams are taken off, and a
   `one_piece` tier is exactly one strip in every skirt.
5. A color is called short exactly when the old estimate wouldn't have covered its cutting length, and
   every order that would have lost a piece is named.
6. Every bought length has a row on it, and a cut length one step shorter wouldn't hold its rows.
7. Where both can be cut, a fabric that may be turned never has a longer cutting length than the same
   fabric marked one-way.

## Other rules
These are the ones that neither SPEC.md nor README.md gives.

### The job file
- An unknown field, a name with nothing visible in it, or a size, color or order that's listed twice,
  refuses the job. So does `null` for an optional field, and `one_piece` on a circle, even as `false`.
- A length or a percentage may be written in quotes, as in `"step_cm": "5"`, but `one_piece` may not.
- The characters that don't show in a name are Unicode's white space and its default ignorable code
  points. Names that read alike are refused even if no order uses them, and the message gives the
  section and both spellings.
- So that the arithmetic stays exact, a job is refused if one edge or piece is over 1,000 km, a number
  or a count of alike pieces is over a billion, or one color's rows come to over a billion km.

### Pieces
- Each tier is sewn to the finished lower edge of the one above, which for a ruffle is its full length.
- Every tier is a closed ring, so a ruffle has as many joining seams as strips, even with one strip.
- Each skirt has strips of its own. Joined strips are full widths, and then a remainder. A remainder
  that would show under 10 cm (or under half a strip, on narrow fabric) borrows from the one before.
- A piece that doesn't fit across the fabric in any way that it may face refuses the whole job, and the
  message names its size, tier and color. A segment is never split into more segments.

### Rows
- Rows go from the longest pieces to the shortest, and shorter pieces fill the width that's left.
  A row is never rearranged once it's filled. An exact fit counts, across a row or along a stack.
- Only a row whose first piece is a sideways `one_piece` strip has stacks, and a stack is all of one
  kind of piece.
- On fabric that isn't one-way, the segments of one size and tier in one color are all laid one way:
  upright, head to tail or sideways, whichever would take the least cloth in rows of their own. A tie
  leaves them upright.
- The color's rows are then compared with those that have every segment upright, apart from any that
  are too wide for that. If those have a shorter cutting length, both the report and `--buy` use them.
  A tie keeps the turned rows.
- Nothing is added for flaws, for matching a print or for a gap between pieces.

### The old estimate
- It counts gathering and the allowances at the top and bottom of each tier, but no joining seams. It
  divides by the whole width, selvages included, and is rounded up to a whole centimeter.
- `--buy` doesn't ask for it, so the old estimator's failure can't stop `--buy`.

### With `--buy`
- What the wash leaves of a length, owned or bought, is rounded down to a millimeter. A row that fits
  that exactly goes on it.
- A shelf length that gets no row isn't used. One that gets any is counted in full.
- The refusal for a row that's longer than a washed bolt gives the color and the first such row's
  length. It only suggests `one_way` for a sideways segment that would fit a bolt upright, and only if
  every piece in that color fits across upright.

### On the page
- Pieces are labeled by size and tier. If two labels would read alike, apart from case and spacing,
  as when tiers share a name, then every tier gets its number from the waist: "M frill (tier 2)".
- A `Cut size` is measured upright, so a strip's has the way round the skirt first, however it lies.
- A line counts all its pieces, and gives the size of one. If its deepest stack has two or more, it
  ends with that, as in `sideways, stacked 2 deep`. `head to tail` is only said of two stacks or more.
- If any fabric has `bolt_cm`, `step_cm`, `shelf_cm` or `shrink_percent`, even as an empty list or at
  its default, the report ends by saying that they aren't counted.
- With `--buy`, rows are numbered from 1 on each length, and measured from its start. Shelf lengths are
  numbered by their place in the list, and never grouped. Consecutive whole bolts with the same rows
  are shown once, so a billion alike rows are answered at once.

# Notes

## Open questions
- **What is an "order" that runs short?** It could be the cloth ordered in one color, or a customer's
  order for skirts. The report gives both. Which customers go short depends on what's cut last, so
  it supposes that the rows are cut as they're listed, and that earlier orders in the file get their
  pieces first. The alternative is to cut whole orders in turn. In the example, all three orders are
  named, though the old estimate had enough cloth to finish the Flag bearers by themselves.
- **What area did the old estimator count?** The spec says only "total area". Here it counts
  gathering and the allowances at the top and bottom of each tier, but no joining seams, and it
  divides by the whole width, selvages included.
- **May a piece be cut across the grain?** The spec only forbids turning on one-way fabric. On other
  fabric, circle segments may be laid head to tail or sideways. Ruffle strips are never turned.
  In the example, turning brings turquoise down from 150.116 m to 127.234 m, and some of its flares
  are cut across the grain, where they may hang differently.
- **Should the length to buy have a margin?** It has none, so one flaw or any shrinkage leaves the
  last row short. The old estimate's tenth may have been meant for that. The alternative is a
  percentage for each fabric.
- **How hard should it look for a shorter layout?** It makes one pass, and doesn't stack small pieces
  beside long ones. So SHORT means short for these rows. Each size and tier is faced by itself, so
  now and then turning costs cloth: in 20 of 2,047 random jobs, a color took up to 7% more than if
  its fabric were one-way. The alternative is to lay it out both ways and keep the shorter.

## Rules that must always hold
1. Every piece that the skirts need is in the cutting rows exactly once.
2. Every row fits within the fabric's usable width, and no two pieces overlap.
3. Pieces on one-way fabric are never turned.
4. A ruffle's strips reach its full length after all the joining seams are taken off.
5. If I buy the length that it tells me to, I can cut every row.
6. A color is called short exactly when the old estimate wouldn't have covered its rows, and every
   order that would have lost a piece is named.

## Other rules
- Each color is one unbroken length of one fabric. Nothing is added for shrinkage, flaws, matching a
  print or a gap between pieces, and the length isn't rounded to a shop's units.
- The old estimate is rounded up to a whole centimeter. Exactly enough cloth isn't a shortfall.
- Each tier is sewn to the finished lower edge of the one above, which for a ruffle is its full
  length. Those edges are rounded up to a millimeter.
- Every tier is a closed ring, so a ruffle has as many joining seams as strips, even with one strip.
- Each skirt has strips of its own: full widths, and then a remainder. A remainder that would show
  under 10 cm (or under half a strip, on narrow fabric) borrows from the strip before it.
- Rows go from the longest pieces to the shortest, and shorter pieces fill the width that's left.
- The segments of one size and tier in one color are all laid one way: upright, head to tail or
  sideways, whichever would take the least cloth in rows of their own. A tie leaves them upright.
- A segment that doesn't fit the fabric refuses the whole job. It's never split into more segments.
- In the row where the old estimate runs out, a piece that ends within the cloth isn't missing.
- Names are matched exactly, including their case and spaces, so "Ana" and "Ana " are two orders.
- An unknown field, a name with nothing visible in it, or a size, color or order that's listed twice,
  refuses the job.
- Pieces are labeled by size and tier. If two labels would read alike, apart from case and spacing,
  as when tiers share a name, then every tier gets its number from the waist: "M frill (tier 2)".
- So that the arithmetic stays exact, a job is refused if one edge or piece is over 1,000 km, a number
  or a count of alike pieces is over a billion, or one color comes to over a billion km.

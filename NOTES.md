# Notes

## Open questions
- **What is an "order" that runs short?** It could be the cloth ordered in one color, or a customer's
  order for skirts. The report gives both. Which customers go short depends on what's cut last, so
  it supposes that the rows are cut as they're listed, and that earlier orders in the file get their
  pieces first.
- **What area did the old estimator count?** The spec says only "total area". Here it counts
  gathering and the allowances at the top and bottom of each tier, but no joining seams, and it
  divides by the whole width, selvages included.
- **May a piece be cut across the grain?** The spec only forbids turning on one-way fabric. On other
  fabric, circle segments may be laid head to tail or sideways. Ruffle strips are never turned.

## Rules that must always hold
1. Every piece that the skirts need is in the cutting rows exactly once.
2. Every row fits within the fabric's usable width, and no two pieces overlap.
3. Pieces on one-way fabric are never turned.
4. A ruffle's strips reach its full length after all the joining seams are taken off.
5. If I buy the length that it tells me to, I can cut every row.
6. A color is called short exactly when the old estimate wouldn't have covered its rows, and every
   order that would have lost a piece is named.

# Notes

## Rules that must always hold

1. No bit of my floor is left bare, and none gets two pieces. No piece is for anywhere else.
2. Every piece is cut with my trimming allowance all round it, and no more than its rectangle needs.
   Where a thin wall leaves me less, the report says so.
3. The pile runs the same way in every piece. None is turned or mirrored.
4. No seam touches a doorway or an area that I forbade.
5. Every piece can really be cut: it lies within the roll, and shares no carpet with another.
6. I buy no carpet before the first piece or after the last, to the centimeter. Between them, no
   stretch of a plain roll goes unused, and no whole repeat of a patterned roll's length.
7. If I cut the printed rectangles, and pass on spare carpet as the notes say, every piece still has
   its allowance, and I need no carpet twice.
8. The printed seams are just where the pieces meet, with their true lengths, and the arrow shows
   which way the pile runs.
9. I can lay every piece with just the printed seams. None goes all the way round a pillar or a wall,
   however many my floor has.
10. With the rest of my job the same, lowering `seam-cost` never lengthens the order.
11. No other `seam-cost` prints a plan that's better than mine, when its roll and seams are counted
    at my setting.
12. If I cut each piece where the table says, and lay it where the plan says, the pattern matches
    along every seam.
13. With `precut`, the lengths add up to my order, to the centimeter, and none is 0.
14. `precut` adds its line, and changes nothing else in the report.
15. No cut that I ask of the shop goes through a piece, or through its allowance.
16. In plain carpet, a job that gets a plan on one roll gets one on every wider roll.
17. With `joins 0`, I get no cross seam if some pile direction that I allow needs none.

## Other rules

- A seam has the trimming allowance on both sides. So a 400 cm roll with 5 cm of trim covers at most
  390 cm.
- At a wall that's thinner than two allowances, the seam stays out of the doorway, the two sides
  share the carpet, and the report lists the wall.
- Unwelcome and forbidden areas are the same. No seam may enter one, run along its edge or touch it.
- "Exact" means that the order ends where the last piece does. A shorter plan may exist, but no other
  seam cost prints one shorter than 0 does.
- Seams are straight, and parallel to the walls. A seam line runs from one end of a connected floor
  to the other. Only if no such lines avoid the forbidden areas is the floor first divided by cross
  seams, which may then cross wide pieces.
- Unless `joins` is 0, a cross seam may also meet a pillar, or a wall between two doorways, where a
  seam line could. It crosses just the piece that would go round that. `joins` and `min-length` don't
  limit such seams, and each length may then be joined as a fill piece.
- With `joins 0`, a direction needs no cross seam if seams along the pile will do, even ones that run
  only from one wall to the next, or two that lead to the same side of a pillar. Cost doesn't come
  into it. If every direction needs one, cross seams are made as for any other job.
- `joins` never decides whether a job is refused. So one that only such wall-to-wall seams could
  cover is refused, even with `joins 0`.
- Seams don't step sideways. A crowded job that only such a seam could cover is refused.
- No piece is slit. Two seams lead to each pillar, and to each wall between two doorways. A job is
  refused if no straight line can reach one, as when a forbidden area surrounds it.
- Pillars or walls that touch, if only at a corner, count as one.
- Floors that aren't connected get their own seam lines, but share the roll and the pile direction.
- A seam within 60 cm of a doorway counts as 5 cm longer for each centimeter that it's nearer.
- A seam that leaves a sliver under 20 cm wide counts as up to four more times its length. Slivers
  are avoided, and not forbidden.
- With `seam-cost 0`, the two rules above only choose between plans that order the same length.
- The order isn't rounded up to a shop's step, or to a whole repeat.
- With `precut`, the shop cuts where each wide piece ends, unless that's the end of the order or is
  strictly inside another piece's Along. No other cut takes its place, and a length has no limit.
- Floors that meet only at a corner aren't connected, so their patterns needn't match.
- A pattern isn't centered, or lined up with a wall. It lies wherever suits the cuts.
- A patterned floor is divided by cross seams only if whole seam lines won't do, wherever the pattern
  lies, or to meet a pillar or a wall as in plain carpet.
- An outline that crosses or touches itself is refused. To go round a pillar, use several rooms.
- A doorway that meets no room, or a forbidden area that meets no floor, is refused as a likely slip.
- A setting may be given only once. Names needn't be unique, and appear only in error messages.

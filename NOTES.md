# Notes

## Open questions about the spec

- **Does a seam need the trimming allowance too?** The spec doesn't say. Here it does: every piece
  has the allowance on every side. So a 400 cm roll with 5 cm of trim covers at most 390 cm.
- **What about a wall that's thinner than two allowances?** The piece that runs through a doorway
  lies on both sides of its wall. Each side then has half of the wall's thickness to trim, and not
  the full allowance that the spec promises. Only a seam in the doorway could give it that. Here the
  seam stays out, and the report lists each such wall.
- **May a piece be slit, to get it round a pillar or the wall between two doorways?** Here it may
  not, since a slit is a seam with no allowance. A whole seam line meets each such place instead. In
  drawn houses that have one, that takes 3% more carpet than a slit would, and at worst half as much
  again. It also makes longer seams, which may have to pass close to a doorway.
- **Are "unwelcome" areas and "forbidden" areas the same?** Here they are. No seam may enter one,
  run along its edge or touch it. A doorway is such an area, and seams also prefer to stay well
  away from it.
- **Does "exact" mean the shortest possible order?** Here it means that the order ends exactly where
  the last piece ends. The planner searches for a short order, but a shorter one may exist. Even
  `seam-cost 0` orders more than the default does for about one drawn house in 30, by up to 120 cm.
- **May a seam step sideways to get past the areas?** Here it may not. So a crowded job that only
  such a seam could cover is refused, which happened to one drawn house in 3,000.

## Rules that must always hold

1. No bit of my floor is left bare, and none gets two pieces. No piece is for anywhere else.
2. Every piece is cut with my trimming allowance all round it, and no more than its rectangle needs.
   Where a thin wall leaves me less, the report says so.
3. The pile runs the same way in every piece. None is turned or mirrored.
4. No seam touches a doorway or an area that I forbade.
5. Every piece can really be cut: it lies within the roll, and shares no carpet with another.
6. The length that I order is exactly what the pieces take, to the centimeter. No stretch of it goes
   unused.
7. If I cut the printed rectangles, and pass on spare carpet as the notes say, every piece still has
   its allowance, and I need no carpet twice.
8. The printed seams are just where the pieces meet, with their true lengths, and the arrow shows
   which way the pile runs.
9. I can lay every piece with just the printed seams. None goes all the way round a pillar or a wall.

## Other rules

- Seams are straight, and parallel to the walls. A seam line runs from one end of a connected floor
  to the other. Only if no such lines avoid the forbidden areas is the floor first divided by cross
  seams, which may then cross wide pieces, whatever `joins` says.
- A job is refused if no straight seam can reach a pillar, as when a forbidden area surrounds it.
- Floors that aren't connected get their own seam lines, but share the roll and the pile direction.
- A seam within 60 cm of a doorway counts as 5 cm longer for each centimeter that it's nearer.
- A seam that leaves a sliver under 20 cm wide counts as up to four more times its length. Slivers
  are avoided, and not forbidden.
- With `seam-cost 0`, the two rules above only choose between plans that order the same length.
- The carpet is plain. No pattern is matched, and the order isn't rounded up to a shop's step.
- An outline that crosses or touches itself is refused. To go round a pillar, use several rooms.
- A doorway that meets no room, or a forbidden area that meets no floor, is refused as a likely slip.
- A setting may be given only once. Names needn't be unique, and appear only in error messages.

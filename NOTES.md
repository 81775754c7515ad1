# Notes

## Rules that must always hold

1. No bit of my floor is left bare, and none gets two pieces. No piece is for anywhere else.
2. Every piece can really be cut. If I cut the printed rectangles, and pass on spare carpet as the
   report says, each piece lies within the roll, shares no carpet with another, and has my trimming
   allowance all round it. No rectangle is larger than that needs. Where a thin wall leaves me less
   to trim, the report says so.
3. The pile runs the way that the arrow shows in every piece. None is turned or mirrored.
4. No seam touches a doorway or an area that I forbade.
5. I buy no carpet before the first piece or after the last, to the centimeter. Between them, no
   stretch of a plain roll goes unused, and no whole repeat of a patterned roll's length.
6. The printed seams are just where the pieces meet, with their true lengths, and I need no others to
   lay the carpet. No piece goes all the way round a pillar or a wall, however many my floor has.
7. With the rest of my job the same, lowering `seam-cost` never lengthens the order. No other
   `seam-cost` prints a plan that's better than mine, when its roll and seams are counted at my
   setting.
8. If I cut each piece where the table says, and lay it where the plan says, the pattern matches
   along every seam.
9. `precut` adds its line, and changes nothing else in the report. Its lengths add up to my order, to
   the centimeter, and none is 0. No cut that I ask of the shop goes through a piece, or through its
   allowance.
10. In plain carpet, a job that gets a plan on one roll gets one on every wider roll.
11. With `joins 0`, I get no cross seam if some pile direction that I allow needs none. A direction
    needs none if seams along the pile will do, even ones that run only from one wall to the next, or
    two that lead to the same side of a pillar. Cost doesn't come into it. If every direction needs
    one, cross seams are made as for any other job.

## Other rules

### Seams

- Apart from cross joins, a cross seam is made in two cases.
  - If no seam lines avoid the forbidden areas, wherever the pattern lies, the floor is first divided
    by cross seams. Those may cross wide pieces.
  - Unless `joins` is 0, one may meet a pillar, or a wall between two doorways, where a seam line
    could. It crosses just the piece that would go round that. `joins` and `min-length` don't limit
    such seams, and each length may then be joined as a fill piece.
- `joins` never decides whether a job is refused. So one that only the wall-to-wall seams of rule 11
  could cover is refused, even with `joins 0`.
- A seam within 60 cm of a doorway counts as 5 cm longer for each centimeter that it's nearer. One
  that leaves a sliver under 20 cm wide counts as up to four more times its length, so slivers are
  avoided, and not forbidden. With `seam-cost 0`, these counts only choose between plans that order
  the same length.
- The areas that SPEC.md calls unwelcome and forbidden are the same. No seam may enter one, run along
  its edge or touch it.

### Floors

- Floors that aren't connected get their own seam lines, but share the roll and the pile direction.
  Two that meet only at a corner aren't connected, so their patterns needn't match.

### Reading a job

- A doorway that meets no room, or a forbidden area that meets no floor, is refused as a likely slip.
- A setting may be given only once. Names needn't be unique, and appear only in error messages.

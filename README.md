# Carpet Seam Planner

`seams` plans how to carpet adjoining rooms from one roll. It keeps the pile in one direction, keeps
seams out of doorways and other areas that you name, and finds narrow fill pieces in the offcuts. If
the carpet has a pattern, it matches that at every seam. It prints a seam plan, a cutting diagram and
the length to order.

    stet release -o out/seams
    out/seams examples/flat.job

With no file, it reads standard input. It exits with 1 if it finds no plan, and names the areas that
are in the way. It exits with 2 if the job can't be read, and with 3 if the output was lost.

## Describing a job

```
# A lounge and a bedroom, off one hall. All sizes are in centimeters.
roll 400
trim 5

room lounge   0,0 520,0 520,430 0,430
room bedroom  530,0 880,0 880,280 760,280 760,430 530,430
room hall     0,440 760,550

doorway lounge-door   350,430 430,440
doorway bedroom-door  560,430 640,440
forbid  hearth        150,0 300,90
```

Sizes are whole centimeters. A corner is `x,y`, where x grows to the right and y grows down the
page, up to 100000 from 0,0 either way. A name is one word, and `#` begins a comment.

| Line | Meaning |
|-|-|
| `roll WIDTH` | The roll's width, up to 1000. Required. |
| `trim CM` | The allowance on every side of every piece, up to 100. Required. |
| `room NAME CORNERS` | A right-angled outline, or two opposite corners of a rectangle. |
| `doorway NAME CORNER CORNER` | The floor that passes through a wall. No seam touches it, and seams prefer to stay 60 cm away. |
| `forbid NAME CORNER CORNER` | A rectangle that no seam touches. |
| `pile WAY` | `up`, `down`, `left`, `right` or `any`, which is the default. |
| `seam-cost CM` | How much more roll you'd buy to save a meter of seam: 25 by default, up to 1000. With 0, only the order's length counts. |
| `joins N` | The most cross joins in one fill piece: 2 by default, up to 10. With 0, there's no cross seam at all, unless every pile direction that's allowed needs one. |
| `min-length CM` | The shortest length that a fill piece is joined from: 50 by default. |
| `pattern ACROSS ALONG` | The pattern's repeat across the roll and along it, with `half-drop` after those if it has one. ACROSS is up to the roll's width less two allowances. ALONG is up to 1000, and even for a half drop. The carpet is plain by default. |
| `precut` | Has the shop cut the order into lengths that are easier to carry. It takes nothing after it. |

Leave a gap between rooms where there's a wall. Rooms that touch or overlap are one open floor.

A doorway is refused if it stops short: one of its sides touches no other floor, not even at a corner,
and faces a room across a gap of 20 cm or less. A doorway to the outside is fine. To end the carpet
under a door on purpose, give that bit of floor as a room.

## What it prints

```
SEAM PLAN
The pile runs down ↓ in every piece. All sizes are in cm.
Seams are dashed, and the areas that they keep out of are shaded.

    0        130         300 350   430   520      640      760      880
  0 ┌────────┬───────────────────────────┐┌─────────────────────────┐
    │        ┊░░░░░░░░░░░░               ││                         │
    │        ┊░░░░░░░░░░░░               ││                         │
 90 │        ┊░░░░░░░░░░░░               ││                         │
    │        ┊                           ││                         │
    │        ┊                           ││            B            │
    │        ┊                           ││                         │
    │   C    ┊             A             ││                         │
    │        ┊                           ││                         │
    │        ┊                           ││                         │
280 │        ┊                           ││                ┌────────┘
    │        ┊                           ││                │
    │        ┊                           ││                │
    │        ┊                           ││                │
    │        ┊                           ││                │
430 └────────┴───────────────┐░░░░░┌─────┘└─┐░░░░░┌────────┘
                             │░░░░░│        │░░░░░│
440 ┌────────┬───────────────┘░░░░░└─────┬──┘░░░░░└────────┐
    │        ┊                           ┊                 │
    │   D    ┊                           ┊                 │
    │        ┊                           ┊                 │
550 └────────┴───────────────────────────┴─────────────────┘

Seam  Runs                Length
A-C   130,0 to 130,430       430
A-D   130,440 to 130,550     110
A-B   520,440 to 520,550     110

CUTTING DIAGRAM
The roll is seen pile side up, with the pile running down ↓. Waste is dotted.

     0             140        250         370
   0 ┌───────────────────────────────────────┐
     │                                       │
     │                                       │
     │                                       │
     │                                       │
     │                                       │
     │                                       │
     │                                       │
     │                   A                   │
     │                                       │
     │                                       │
     │                                       │
     │                                       │
     │                                       │
     │                                       │
     │                                       │
 560 ├────────────────────────────────────┬──┤
     │                                    │··│
     │                                    │··│
     │                                    │··│
     │                 B                  │··│
     │                                    │··│
     │                                    │··│
     │                                    │··│
 850 │                        ┌───────────┴─┐│
     │                        │             ││
     │                        │             ││
     │                        │             ││
     │                        │             ││
     │                        │             ││
     │                        │      C      ││
     │                        │             ││
1120 ├─────────────┬──────────┤             ││
     │      D      │··········│             ││
     │             │··········│             ││
1240 ├─────────────┘··········│             ││
1290 └────────────────────────┴─────────────┴┘

Piece  Cut        Across   Along      Lies from
A      400 x 560  0-400    0-560      130,0 to 520,550
B      370 x 560  0-370    560-1120   520,0 to 880,550
C      140 x 440  250-390  850-1290   0,0 to 130,430
D      140 x 120  0-140    1120-1240  0,440 to 130,550
B isn't a full rectangle: its spare carpet goes to C.

ORDER
Order 1290 cm of the 400 cm roll.
That's 51.60 m² of carpet for 44.13 m² of floor, with 5 cm to trim round each piece.
```

The drawings are only roughly to scale, so measure from the tables.

A piece that runs through a doorway lies on both sides of the wall. If that's thinner than two
allowances, each side has only half of its thickness to trim. The report then lists those places
under THIN WALLS, before the order.

## Patterned carpet

```
# An L-shaped lounge, in carpet with a pattern.
roll 400
trim 5
pile down
pattern 39 64

room lounge 0,0 780,0 780,300 390,300 390,500 0,500
```

The report for that job ends like this. B begins 2 cm after A ends, at eight repeats along the roll.

```
Piece  Cut        Across  Along    Lies from
A      400 x 510  0-400   0-510    0,0 to 390,500
B      400 x 310  0-400   512-822  390,0 to 780,300

ORDER
Order 822 cm of the 400 cm roll.
That's 32.88 m² of carpet for 31.20 m² of floor, with 5 cm to trim round each piece.
The pattern repeats every 39 cm across and 64 cm along, and matches at every seam.
```

Each piece is still cut with just its allowance. It matches because of where it's taken from the
roll, so cut it exactly where the table says, both across and along. A stretch between two pieces may
go unused, but never a whole repeat. **Nothing is allowed for carpet that has stretched:** the plan
takes every repeat to be just the size that you gave.

The repeat turns with the pile. With `half-drop`, each column of the pattern is half a repeat further
along than its neighbor. The pattern may lie anywhere on the floor, so it doesn't matter where in a
repeat the shop cuts. Floors that aren't connected needn't match each other.

Matching can cost a strip up to ACROSS − 1 cm of its width, so a pattern may need more seams. A job is
refused only if it would be in plain carpet, on a roll that's narrower by that much.

## Lengths to carry

With `precut`, the report gets one more line, and nothing else in it changes. For the flat above:

```
ORDER
Order 1290 cm of the 400 cm roll.
Have the shop cut it into 2 lengths: 560, 730 cm.
```

The shop cuts straight across the roll where each wide piece ends, at the second number of its Along.
A piece is wide if the first number of its Cut is more than half the roll's width. **A cut is left out
if it would go through another piece.** So there's none at 1120, where B ends, since C runs from 850
to 1290. Nothing limits a length, so check that you can carry the longest. If there are no cuts to
make, the line is:

```
Have the shop send it in one length.
```

The lengths are in the order in which they come off the roll. With a pattern, an unused stretch just
after a cut is part of the next length. The cutting table still measures Along from the start of the
whole order.

## How it plans

For each pile direction, dynamic programming chooses seam lines across the floor, to the centimeter.
It does so for three estimates of how well the offcuts will be used. Each set of pieces is then laid
out on the roll, where a fill piece (one that's no wider than half the roll) may be joined from
shorter lengths. With a pattern, the lines are chosen for each centimeter that it could move sideways
on a connected floor, and each estimate keeps its best.

All that is done at seam costs of 0, 10, 25, 100 and 1000, whatever yours is. So every setting chooses
among the same plans, and the one whose roll and seams cost least at yours wins. A seam counts as
longer if it's near a doorway or leaves a sliver. It's a good plan, and not always the best possible.

A house of 20 rooms takes under a second, even on one core, with a pattern or without. With pillars
or `joins 10`, it can take two on four cores, or six on one. 400 rooms take up to 20 seconds on four
cores, or 30 on one, and longer with a very wide repeat. There's no limit on corners. A room with a
slanted wall in 600 steps takes a second, or four with a pattern, and 15 with a very wide repeat.

Carpet can't be dropped over a pillar, or over a wall that has a doorway at each end. So a seam
leads to each of those, even where the roll is wide enough to do without. Unless `joins` is 0, that
may be a cross seam. A second search allows those, and its plans compete with the others. So if a
rectangular room with one pillar fits the width of a plain roll, it never costs more than two pieces
that meet across it at the pillar.

## What's proved, and what isn't

The proofs begin once the job has been read, and end before the report is turned into text. Reading
and printing are only tested, and so is finding a plan at all.

**Checked on every run, by a check that's proved.** No plan is printed unless it passes a check, and
a plan that passes is proved to keep these rules for every square centimeter (src/rules.stet):

- No bit of the floor is left bare, and none gets two pieces. Every piece covers some floor, and
  once it's trimmed it covers nothing else.
- Each piece is shaped like the floor that it covers, with just the trimming allowance all round.
  Where two of its own edges or corners are less than two allowances apart, as at a thin wall, they
  share the carpet between them. So there's less to trim there.
- Every piece is laid in the plan's one pile direction, and none is mirrored.
- No seam between two pieces touches a doorway or a forbidden area.
- No piece goes all the way round a pillar or a free-standing wall, however many there are. A pillar
  that touches a wall or another pillar, even at a corner, counts as part of that.
- Every piece lies within the ordered carpet, and no two share any of it. Where the rectangles to
  cut for two pieces overlap, at least one of them needs none of the overlap.
- You buy no carpet before the first piece or after the last. Between them, no centimeter of a plain
  roll's length goes unused, and no whole repeat of a patterned one's. A different plan might still
  need less.
- Wherever two pieces meet, the pattern runs on as if the carpet were uncut.

**Proved of the tables of cuts and seams, for every plan that passes** (src/table_rules.stet).

- Each rectangle to cut is just its "Lies from" rectangle, turned for the pile, with the allowance
  all round. It lies within the order. One begins exactly where the order does, and one ends where it
  does.
- If each rectangle is cut where its row says, and laid where its row says, the pattern matches along
  every seam.
- If you pass on spare carpet as the lines under the table say, no piece loses any of its allowance,
  and no carpet is in two pieces.
- A seam is listed wherever two pieces meet. Each listed seam is straight, has its true length, and
  has the two pieces that it names on its two sides, from end to end.

**Also proved.**

- Lowering `seam-cost` never lengthens the order, if both settings give a plan.
- No other `seam-cost` gives a plan that costs less than yours, with its roll and seams counted at
  your setting. That uses the planner's own count of the seams, in which one near a doorway or beside
  a sliver counts as longer. That the count is right is only tested.
- The lengths for `precut` add up to the order, and none is 0. The shop never cuts through a piece's
  rectangle. It cuts at the end of every wide piece where it can do so without that, except at the end
  of the order, and nowhere else. That the report gives this step the right rectangles, roll width
  and order is only tested.
- `precut` doesn't change the plan.
- If the job names a pile direction, the plan has that direction.
- The floor that's checked is just the rooms and doorways that were read, and no doorway or forbidden
  area is dropped.

**Only tested.**

- Reading the job: its lines, turning an outline into rectangles, refusing a doorway that stops short,
  and handing each setting to the planner, including the roll's width, the trim, the pile and the
  pattern.
- The report's text: its numbers, labels, lines about spare carpet, arrow, square meters and both
  drawings, and that no stretch of seam is listed twice. Tests lay the carpet from the printed text
  alone (src/testing/fitter.tests), for tiny odd floors and for houses of a real size.
- That THIN WALLS lists just the walls at which a piece has less than its allowance. It doesn't list
  a place where only two corners come close.
- Finding a plan. Tests check that a tiny floor gets one whenever straight cuts allow it, and that a
  plain house with no pillars is refused only if its areas block a whole strip's width. But **a
  refusal doesn't prove that there's no plan.**
- That in plain carpet, a job that gets a plan on one roll gets one on every wider roll.
- That a patterned job is refused only if plain carpet would be on a roll that's ACROSS − 1 cm
  narrower, and that `pattern 1 1` only adds its line.
- That `precut` only adds its line to the report's text.
- That neither `precut` nor `seam-cost` decides whether a job is refused.
- That each piece's floor is connected.
- That the seam lines in plain carpet are the cheapest for each estimate, and that offcuts are found
  and used.
- Keeping seams at a distance from doorways, avoiding slivers, and the limits on cross joins.
- That a room with one pillar costs no more than two pieces that meet there.
- That `joins 0` gives a cross seam only if every pile direction that's allowed needs one.

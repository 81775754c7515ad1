# Carpet Seam Planner

`seams` is a command for carpet fitters. You give it the rooms, the width of the roll and the
allowance that you want for trimming. It prints a plan of where the seams go, a diagram of how to cut
the roll, and the length to order.

It keeps the pile running the same way in every piece, and keeps seams out of doorways and any other
areas that you name. It saves carpet by cutting narrow pieces from offcuts. If the carpet has a
pattern, it matches that at every seam.

## Words used here

- The **pile** leans along the roll, so a piece that was turned would look different from the rest.
- A **strip** is carpet that's laid along the pile. It's trimmed on both sides, so with 5 cm of trim,
  a strip from a 400 cm roll covers at most 390 cm of floor.
- A **seam line** is a straight line along the pile, from one end of a connected floor to the other,
  where one strip ends and the next begins. It makes a seam in each room that it passes through.
- A **cross seam** is any seam that runs across the pile.
- A **fill piece** is a piece that's no wider than half the roll, with its allowance. It typically
  covers what's left beside a full strip.
- A **cross join** is a cross seam that joins two shorter lengths into one fill piece. Those lengths
  can come from offcuts, or lie side by side on the roll.

## Planning a job

A job is a text file. This one is examples/flat.job:

```
# A lounge and a bedroom, off one hall. All sizes are in centimeters.
roll 400
trim 5

room lounge   0,0 520,0 520,430 0,430
room bedroom  530,0 880,0 880,280 760,280 760,430 530,430
room hall     0,440 760,550

doorway lounge-door   350,430 430,440
doorway bedroom-door  560,430 640,440
forbid  hearth        150,0 300,90
```

To build the program and plan that job, run these commands in this folder. You need the Stet
toolchain.

    stet build
    tmp/main examples/flat.job

It prints this report:

```
SEAM PLAN
The pile runs down ↓ in every piece. All sizes are in cm.
Seams are dashed, and the areas that they keep out of are shaded.

    0        130         300 350   430   520      640      760      880
  0 ┌────────┬───────────────────────────┐┌─────────────────────────┐
    │        ┊░░░░░░░░░░░░               ││                         │
    │        ┊░░░░░░░░░░░░               ││                         │
 90 │        ┊░░░░░░░░░░░░               ││                         │
    │        ┊                           ││                         │
    │        ┊                           ││            B            │
    │        ┊                           ││                         │
    │   C    ┊             A             ││                         │
    │        ┊                           ││                         │
    │        ┊                           ││                         │
280 │        ┊                           ││                ┌────────┘
    │        ┊                           ││                │
    │        ┊                           ││                │
    │        ┊                           ││                │
    │        ┊                           ││                │
430 └────────┴───────────────┐░░░░░┌─────┘└─┐░░░░░┌────────┘
                             │░░░░░│        │░░░░░│
440 ┌────────┬───────────────┘░░░░░└─────┬──┘░░░░░└────────┐
    │        ┊                           ┊                 │
    │   D    ┊                           ┊                 │
    │        ┊                           ┊                 │
550 └────────┴───────────────────────────┴─────────────────┘

Seam  Runs                Length
A-C   130,0 to 130,430       430
A-D   130,440 to 130,550     110
A-B   520,440 to 520,550     110

CUTTING DIAGRAM
The roll is seen pile side up, with the pile running down ↓. Waste is dotted.

     0             140        250         370
   0 ┌───────────────────────────────────────┐
     │                                       │
     │                                       │
     │                                       │
     │                                       │
     │                                       │
     │                                       │
     │                                       │
     │                   A                   │
     │                                       │
     │                                       │
     │                                       │
     │                                       │
     │                                       │
     │                                       │
     │                                       │
 560 ├────────────────────────────────────┬──┤
     │                                    │··│
     │                                    │··│
     │                                    │··│
     │                 B                  │··│
     │                                    │··│
     │                                    │··│
     │                                    │··│
 850 │                        ┌───────────┴─┐│
     │                        │             ││
     │                        │             ││
     │                        │             ││
     │                        │             ││
     │                        │             ││
     │                        │      C      ││
     │                        │             ││
1120 ├─────────────┬──────────┤             ││
     │      D      │··········│             ││
     │             │··········│             ││
1240 ├─────────────┘··········│             ││
1290 └────────────────────────┴─────────────┴┘

Piece  Cut        Across   Along      Lies from
A      400 x 560  0-400    0-560      130,0 to 520,550
B      370 x 560  0-370    560-1120   520,0 to 880,550
C      140 x 440  250-390  850-1290   0,0 to 130,430
D      140 x 120  0-140    1120-1240  0,440 to 130,550
B isn't a full rectangle: its spare carpet goes to C.

ORDER
Order 1290 cm of the 400 cm roll.
That's 51.60 m² of carpet for 44.13 m² of floor, with 5 cm to trim round each piece.
```

The seam plan shows the floor, with a letter on each piece. Here, one seam line runs at x = 130 and
another at x = 520, and C and D are fill pieces. In the last table, Cut is the size of the rectangle
to cut, Across and Along say where it is on the roll, and "Lies from" says where it goes on the floor.
The drawings are only roughly to scale, so measure from the tables.

A piece that runs through a doorway lies on both sides of the wall. If the wall is thinner than two
allowances, each side has only half of its thickness to trim. The report then lists those places
under THIN WALLS, before the order.

If you name no file, the program reads standard input. It exits with 1 if it finds no plan, and names
the areas that are in the way. It exits with 2 if the job can't be read, and with 3 if the output was
lost.

To make a copy to keep, run `stet release -o out/seams`. That also runs the proofs and the tests, so
it takes a few minutes.

## Describing a job

Sizes are whole centimeters. A corner is `x,y`, where x grows to the right and y grows down the
page, up to 100000 from 0,0 either way. A name is one word, and `#` begins a comment.

| Line | Meaning |
|-|-|
| `roll WIDTH` | This is the roll's width, up to 1000. It's required. |
| `trim CM` | This is the allowance on every side of every piece, up to 100. It's required. |
| `room NAME CORNERS` | The corners go round a right-angled outline, or are two opposite corners of a rectangle. |
| `doorway NAME CORNER CORNER` | This is the floor that passes through a wall. No seam touches it, and seams prefer to stay 60 cm away. |
| `forbid NAME CORNER CORNER` | No seam touches this rectangle. |
| `pile WAY` | The pile runs `up`, `down`, `left` or `right` on the page. With `any`, which is the default, the planner chooses. |
| `seam-cost CM` | This is how much more roll you'd buy to save a meter of seam. It's 25 by default, and up to 1000. With 0, the shortest order that's found wins. |
| `joins N` | A fill piece has at most this many cross joins. It's 2 by default, and up to 10. With 0, there's no cross seam at all, unless every pile direction that's allowed needs one. |
| `min-length CM` | A fill piece is joined from lengths that each cover at least this much floor. It's 50 by default. |
| `pattern ACROSS ALONG` | The pattern repeats at these distances across the roll and along it. Add `half-drop` if it has one. ACROSS is up to the roll's width less two allowances. ALONG is up to 1000, and even for a half drop. The carpet is plain by default. |
| `precut` | The shop cuts the order into lengths that are easier to carry. Nothing follows this word. |

Leave a gap between rooms where there's a wall. Rooms that touch or overlap are one open floor. An
outline may not cross or touch itself, so to describe a pillar, put several rooms round it.

A doorway is refused if it stops short: one of its sides touches no other floor, not even at a corner,
and faces a room across a gap of 20 cm or less. A doorway to the outside is fine. To end the carpet
under a door on purpose, give that bit of floor as a room.

### Patterned carpet

This job is examples/patterned.job:

```
# An L-shaped lounge, in carpet with a pattern.
roll 400
trim 5
pile down
pattern 39 64

room lounge 0,0 780,0 780,300 390,300 390,500 0,500
```

Its report ends like this. B begins 2 cm after A ends, at eight repeats along the roll.

```
Piece  Cut        Across  Along    Lies from
A      400 x 510  0-400   0-510    0,0 to 390,500
B      400 x 310  0-400   512-822  390,0 to 780,300

ORDER
Order 822 cm of the 400 cm roll.
That's 32.88 m² of carpet for 31.20 m² of floor, with 5 cm to trim round each piece.
The pattern repeats every 39 cm across and 64 cm along, and matches at every seam.
```

Each piece is still cut with just its allowance. It matches because of where it's taken from the
roll, so cut it exactly where the table says, both across and along. A stretch between two pieces may
go unused, but never a whole repeat.

The repeat turns with the pile. With `half-drop`, each column of the pattern is half a repeat further
along than its neighbor. The pattern may lie anywhere on the floor, so it doesn't matter where in a
repeat the shop cuts. Floors that aren't connected needn't match each other.

Matching can cost a strip up to ACROSS − 1 cm of its width, so a pattern may need more seams. A job is
refused only if it would be in plain carpet, on a roll that's narrower by that much.

### Lengths to carry

With `precut`, the report gets one more line, and nothing else in it changes. The order for the flat
above then begins like this:

```
ORDER
Order 1290 cm of the 400 cm roll.
Have the shop cut it into 2 lengths: 560, 730 cm.
```

The shop cuts straight across the roll where each wide piece ends, at the second number of its Along.
A piece is wide if the first number of its Cut is more than half the roll's width. A cut is left out
if it would go through another piece, and no other takes its place. So there's none at 1120, where B
ends, since C runs from 850 to 1290. If there are no cuts to make, the line is:

```
Have the shop send it in one length.
```

The lengths are in the order in which they come off the roll. With a pattern, an unused stretch just
after a cut is part of the next length. The cutting table still measures Along from the start of the
whole order.

## How it plans

For each pile direction, dynamic programming chooses seam lines across the floor, to the centimeter.
It does so for three estimates of how well the offcuts will be used. Each set of pieces is then laid
out on the roll, where a fill piece gets cross joins if they pay. With a pattern, the lines are chosen
for each centimeter that it could move sideways on a connected floor, and each estimate keeps its
best.

All that is done at seam costs of 0, 10, 25, 100 and 1000, whatever yours is. So every setting chooses
among the same plans, and the one whose roll and seams cost least at yours wins. A seam counts as
longer if it's near a doorway or leaves a sliver.

Carpet can't be dropped over a pillar, or over a wall that has a doorway at each end. So a seam
leads to each of those, even where the roll is wide enough to do without. Unless `joins` is 0, that
may be a cross seam. A second search allows those, and its plans compete with the others. So if a
rectangular room with one pillar fits the width of a plain roll, it never costs more than two pieces
that meet across it at the pillar.

## Limits

- The plan is a good one, but not always the best possible. In particular, **two unconnected rooms can
  take more carpet together than apart,** so it may pay to plan them both ways.
- **Nothing is allowed for a pattern that has stretched.** The plan takes every repeat to be just the
  size that you gave.
- A pattern isn't centered, or lined up with a wall. It lies wherever suits the cuts.
- The order isn't rounded up to a shop's step, or to a whole repeat.
- **The report doesn't say when `precut` leaves out a cut.** Nothing limits a length, and the whole
  order may come in one, so check that you can carry the longest.
- **The report doesn't say when a seam is only 1 cm from a doorway.** A seam never touches one, but
  may come that close if it saves enough.
- THIN WALLS doesn't list a place where only two corners of a piece come close, though there's less to
  trim there too.
- **Two doorways that touch each other are accepted, even if both stop short of a room.** The planner
  doesn't carpet the gap that they leave.
- Walls have to be at right angles, so give a slanted one as steps. There's no limit on corners.
- Seams are straight and parallel to the walls, and don't step sideways. A crowded job that only such
  a seam could cover is refused, so **a refusal doesn't prove that there's no plan.**
- No piece is slit. Two seams lead to each pillar, and to each wall between two doorways. A job is
  refused if no straight line can reach one, as when a forbidden area surrounds it.
- Large jobs take time. A house of 20 rooms takes under a second, even on one core, with a pattern or
  without. With pillars or `joins 10`, it can take two on four cores, or six on one. 400 rooms take up
  to 20 seconds on four cores, or 30 on one, and longer with a very wide repeat. A room with a slanted
  wall in 600 steps takes a second, or four with a pattern, and 15 with a very wide repeat.

## What's proved, and what's only tested

A rule that's proved holds for every job, and one that's tested has held for the jobs that the tests
try. The proofs begin once the job has been read, and end before the report is turned into text.
Reading and printing are only tested, and so is finding a plan at all.

### Checked on every run, by a check that's proved

No plan is printed unless it passes a check. A plan that passes is proved to keep these rules for
every square centimeter (src/rules.stet):

- No bit of the floor is left bare, and none gets two pieces. Every piece covers some floor, and
  once it's trimmed it covers nothing else.
- Each piece is shaped like the floor that it covers, with just the trimming allowance all round.
  Where two of its own edges or corners are less than two allowances apart, as at a thin wall, they
  share the carpet between them. So there's less to trim there.
- Every piece is laid in the plan's one pile direction, and none is mirrored.
- No seam between two pieces touches a doorway or a forbidden area.
- No piece goes all the way round a pillar or a free-standing wall, however many there are. A pillar
  that touches a wall or another pillar, even at a corner, counts as part of that.
- Every piece lies within the ordered carpet, and no two share any of it. Where the rectangles to
  cut for two pieces overlap, at least one of them needs none of the overlap.
- You buy no carpet before the first piece or after the last. Between them, no centimeter of a plain
  roll's length goes unused, and no whole repeat of a patterned one's. A different plan might still
  need less.
- Wherever two pieces meet, the pattern runs on as if the carpet were uncut.

### Proved of the tables

For every plan that passes, the tables of cuts and seams are proved to keep these rules
(src/table_rules.stet):

- Each rectangle to cut is just its "Lies from" rectangle, turned for the pile, with the allowance
  all round. It lies within the order. One begins exactly where the order does, and one ends where it
  does.
- If each rectangle is cut where its row says, and laid where its row says, the pattern matches along
  every seam.
- If you pass on spare carpet as the lines under the table say, no piece loses any of its allowance,
  and no carpet is in two pieces.
- A seam is listed wherever two pieces meet. Each listed seam is straight, has its true length, and
  has the two pieces that it names on its two sides, from end to end.

### Also proved

- Lowering `seam-cost` never lengthens the order, if both settings give a plan.
- No other `seam-cost` gives a plan that costs less than yours, with its roll and seams counted at
  your setting. That uses the planner's own count of the seams, in which one near a doorway or beside
  a sliver counts as longer. That the count is right is only tested.
- The lengths for `precut` add up to the order, and none is 0. The shop never cuts through a piece's
  rectangle. It cuts at the end of every wide piece where it can do so without that, except at the end
  of the order, and nowhere else. That the report gives this step the right rectangles, roll width
  and order is only tested.
- `precut` doesn't change the plan.
- If the job names a pile direction, the plan has that direction.
- The floor that's checked is just the rooms and doorways that were read, and no doorway or forbidden
  area is dropped.

### Only tested

- The job is read as it's described above. That covers its lines, turning an outline into rectangles,
  refusing a doorway that stops short, and handing each setting to the planner, including the roll's
  width, the trim, the pile and the pattern.
- The report's numbers, labels, lines about spare carpet, arrow, square meters and drawings agree with
  the plan, and no stretch of seam is listed twice. Tests lay the carpet from the printed text alone
  (src/testing/fitter.tests), for tiny odd floors and for houses of a real size.
- THIN WALLS lists just the walls at which a piece has less than its allowance.
- A tiny floor gets a plan whenever straight cuts allow one. A plain house with no pillars is refused
  only if its areas block a whole strip's width.
- In plain carpet, a job that gets a plan on one roll gets one on every wider roll.
- A patterned job is refused only if plain carpet would be on a roll that's ACROSS − 1 cm narrower.
- `precut` and `pattern 1 1` each only add their line to the report's text.
- Neither `precut` nor `seam-cost` decides whether a job is refused.
- Each piece's floor is connected.
- The seam lines in plain carpet are the cheapest for each estimate, and offcuts are found and used.
- Seams keep their distance from doorways and avoid slivers where that costs no carpet, and cross
  joins keep to `joins` and `min-length`.
- A rectangular room with one pillar costs no more than two pieces that meet there.
- `joins 0` gives a cross seam only if every pile direction that's allowed needs one.

## Working on the program

NOTES.md has the rules that must always hold. To check a change, run `stet prove --thorough`, and then
`stet test --thorough --scripts`.

Start reading at src/planner.stet. It has `sections` divide each floor where it must, `covering` and
`strips` choose the seam lines, and `cutting` lay the pieces out on the roll.

A module's tests are beside it. Those that plan whole jobs are in src/planner_tests/, by topic, and
the generators and slow models that tests share are in src/testing/. The folder test/ has expected
reports, and scripts that run the built program.

Some code repeats other code in order to check it: rules.stet, table_rules.stet, check.stet, and the
tests' slow models and geometry. Keep each apart from what it checks.

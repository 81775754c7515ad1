# Reviews

## 2027-01-08, at abd4d4d

I drew 5,000 jobs (houses and odd floors, plain and patterned, with and without `precut`), and checked
each printed plan with a separate script: cover, seams, allowances, overlaps, spare carpet, pattern,
order and lengths. None was wrong, and none panicked. A separate model of straight cuts agreed with
all 1,447 refusals among 12,000 plain jobs. I also tried odd text, a file cut short, the same job
twice, a link, the report as input, a full disk, 20 rooms on one core (under a second) and the largest
coordinates (17 s).

### Bugs, worst first

**1. A job is refused on a wide roll, though it gets a plan on a narrower one.** README.md already
names this floor. I found no other like it.

```
roll 400
trim 5
pile up
room top 0,0 700,200
room body 100,200 1100,900
room arm 0,220 50,220 50,800 100,800 100,900 0,900
forbid radiator -10,220 0,520
forbid sofa 1,50 340,100
forbid stool 200,100 340,225
forbid table 300,500 640,650
forbid desk 721,600 900,700
forbid chair 850,750 1099,800
```

- Right: a plan. With `roll 366` the program prints a sound one of 2700 cm, and the same cuts fit on
  a 400 cm roll.
- Seen: exit 1, with "found no way to keep the seams out of: sofa, stool, table". `roll 500` is
  refused too.

**2. With `joins 0`, a seam crosses a wide piece, though one whole seam line would do.**

```
roll 400
trim 5
joins 0
room hall 0,0 135,489
room lounge 143,0 471,489
doorway d 135,81 143,241
forbid hearth 409,224 471,489
```

- Right: no cross seam. NOTES.md lets cross seams overrule `joins` "only if no such lines avoid the
  forbidden areas". The job leaves the pile open, and with `pile down` the program covers it with one
  line, at x = 390, for 998 cm.
- Seen: the pile runs left, and the order is 766 cm. There are five pieces, and a cross seam runs the
  whole depth of the lounge at x = 408, between the full-width pieces A and B. The report doesn't say
  that `joins` was overruled. This came up in 7 of 2,000 drawn houses.
- If the owner would rather have the cheaper plan, it's the rule in NOTES.md that has to change: it
  holds only for one pile direction at a time.

**3. One room with a slanted wall takes three minutes.** A slanted wall is refused, so it has to be
given as steps. This is a 7 m square room with a corner cut off, in steps of 1 cm:

```
python3 -c 'print("roll 400\ntrim 5\nroom a 0,0 700,0",
  *(f"{700-i},{100+i} {699-i},{100+i}" for i in range(600)), "100,700 0,700")' | tmp/main
```

- Right: seconds at most. README.md gives 12 s for 400 rooms, and no limit on corners.
- Seen: 181 s and 194 s in two runs, and then a plan. Steps of 2 cm take 13 s, and steps of 5 cm take
  0.5 s, so only an outline made by a script or a drawing program is likely to meet this.

### For the owner to decide

Each job here has `roll 400` and `trim 5`, unless it says otherwise.

- **Should the report say when `precut` leaves out a cut?** With `precut`, `pile down` and the rooms
  `0,0 220,400`, `0,410 220,810` and `230,0 330,810`, a wide piece ends at 410 of 820 cm. The hall's
  piece lies beside it, so the report says just "Have the shop send it in one length." Leaving the cut
  out saves that piece, but the fitter gets the roll that the ticket says won't go up the stairs. See
  also the open question in NOTES.md.
- **Should a doorway that stops just short of a room be refused?** Take `pattern 39 64`, `pile down`,
  the rooms `0,0 300,300` and `0,310 300,600`, and the doorway `100,300 180,309`, a slip for 310. The
  rooms count as separate floors, so two pieces end 1 cm apart in the doorway, with patterns that
  don't match. The report says "There are no seams" and "matches at every seam". Only the drawing and
  the table show the gap.
- **Should THIN WALLS list corners too?** The rooms `0,0 200,100`, `0,100 100,300`, `0,200 300,300`
  and `200,100 300,200` go round a pillar that touches the outer wall at 200,100. They get one piece,
  which has to be cut in to that point, with no allowance there. The report promises 5 cm all round.
  Nor is it listed when two corners of a piece are 4 cm apart on a diagonal.
- **Should a seam be able to step sideways?** The room `0,0 500,500` is refused with the forbidden
  areas `0,50 330,100`, `400,0 450,330`, `170,400 500,450` and `50,170 100,500`. Two pieces would cover
  it, with a seam through 350,0, 350,250, 150,250 and 150,500. NOTES.md says that this is deliberate.
- **Is it all right that `seam-cost 0` can miss a shorter order?** The rooms `0,0 135,123` and
  `0,148 135,640` take 290 cm. With `roll 390` they take 266, and those cuts fit the wider roll. A
  narrower roll did better in 15 of 4,000 tries, by 8% at most. README.md promises only a good plan.

## 2027-01-08, second review, at 6bd1f3b

**I found no new bug.** The code hasn't changed since the review above, so its three still stand. I
looked where that one didn't:

- **The drawings and THIN WALLS.** For 4,000 drawn houses, a separate script read both drawings back,
  and worked out the thin walls from the seams. Labels, outlines, rulers and walls all agreed with
  the tables. A seam under 50 cm can be too short to get a dash, but it's in the table.
- **Refusals, with patterns too.** None of 1,668 refused houses got a plan when it was mirrored, moved,
  given a narrower roll, twice the repeat or another forbidden area, or left with just the areas that
  the message names.
- **Fill pieces and cost.** `joins` and `min-length` held in 2,000 stepped rooms. In 6,000 rectangular
  rooms, no plan cost more than full strips with an evenly joined fill piece would.
- **Extreme settings.** 30,000 tiny jobs, with rolls down to 1 cm, `trim 0`, the widest repeat and
  `joins 10`, gave no panic.
- **Time.** A hotel floor, a restaurant with 60 tables, a hall with 40 pillars, a 200 m corridor and
  560 buildings of 20 or 100 rooms each took under 5 s, with wide repeats and `joins 10` among them.
- **Input.** Odd numbers, no-break spaces, a pipe as the file, a folder, and closed input and output
  were read properly or refused.

### For the owner to decide

Each of these is allowed by README.md or NOTES.md, but could cost a fitter. Each job has `roll 400`
and `trim 5`.

- **Should a cross seam be allowed where it saves both carpet and seam?** This is a 6 m by 3.9 m room
  with one 30 cm pillar:

  ```
  room a 0,0 600,100
  room b 0,130 600,390
  room c 0,100 400,130
  room d 430,100 600,130
  ```

  It gets 800 cm of roll and 750 cm of seam. With `seam-cost 0` it gets 730 cm of roll, and with
  `seam-cost 1000` it gets 1220 cm, and 570 cm of seam. Two pieces that meet across the room at the
  pillar take **620 cm of roll and 360 cm of seam**. The program prints just that if you add
  `forbid rug 100,50 200,200`, since NOTES.md allows a cross seam only when whole lines are blocked.
  Of 800 rooms with one pillar that fit the roll's width, 57 got more roll and more seam than that
  one cross seam needs. A wall between two doorways does the same. Decide this together with bug 2
  above, since keeping that rule strictly would take away the 620 cm plan too.
- **Should a patterned order allow for stretch?** README.md warns that it doesn't, but the report
  says only that the pattern "matches at every seam". Its L-shaped lounge orders 822 cm, with B at
  512. If the 64 cm repeat arrives as 65, B has to begin at 520 and end at 830. That's 8 cm past the
  order, with only 5 cm to trim. The error grows along the roll, since Along is measured from its start.
- **Should the report warn of a seam right beside a doorway?** Take the rooms `511,0 822,671`,
  `0,0 496,252` and `0,267 496,671`, and the doorways `496,134 511,204`, `382,252 472,267` and
  `496,271 511,351`. A seam runs at x = 473, 1 cm from the second doorway, and nothing points that
  out. Keeping it 30 cm away takes 1664 cm instead of 1574. With the default `seam-cost`, 58 of 6,000
  houses had a seam within 2 cm of a doorway.
- **Is it all right that two rooms can take more together than apart?** With `pile down`, the room
  `0,0 505,698` takes 951 cm, and `600,0 800,175` takes 185, which makes 1136. In one job they take
  1193 cm, for the same five pieces. About 1 pair of unconnected rooms in 100 did worse together,
  by up to 15% with a pattern and `seam-cost 0`.

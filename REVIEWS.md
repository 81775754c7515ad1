# Reviews

## 2027-01-08, at abd4d4d

I drew 5,000 jobs (houses and odd floors, plain and patterned, with and without `precut`), and checked
each printed plan with a separate script: cover, seams, allowances, overlaps, spare carpet, pattern,
order and lengths. None was wrong, and none panicked. A separate model of straight cuts agreed with
all 1,447 refusals among 12,000 plain jobs. I also tried odd text, a file cut short, the same job
twice, a link, the report as input, a full disk, 20 rooms on one core (under a second) and the largest
coordinates (17 s).

### Bugs, worst first

**1. A job is refused on a wide roll, though it gets a plan on a narrower one.** README.md already
names this floor. I found no other like it.

```
roll 400
trim 5
pile up
room top 0,0 700,200
room body 100,200 1100,900
room arm 0,220 50,220 50,800 100,800 100,900 0,900
forbid radiator -10,220 0,520
forbid sofa 1,50 340,100
forbid stool 200,100 340,225
forbid table 300,500 640,650
forbid desk 721,600 900,700
forbid chair 850,750 1099,800
```

- Right: a plan. With `roll 366` the program prints a sound one of 2700 cm, and the same cuts fit on
  a 400 cm roll.
- Seen: exit 1, with "found no way to keep the seams out of: sofa, stool, table". `roll 500` is
  refused too.

**2. With `joins 0`, a seam crosses a wide piece, though one whole seam line would do.**

```
roll 400
trim 5
joins 0
room hall 0,0 135,489
room lounge 143,0 471,489
doorway d 135,81 143,241
forbid hearth 409,224 471,489
```

- Right: no cross seam. NOTES.md lets cross seams overrule `joins` "only if no such lines avoid the
  forbidden areas". The job leaves the pile open, and with `pile down` the program covers it with one
  line, at x = 390, for 998 cm.
- Seen: the pile runs left, and the order is 766 cm. There are five pieces, and a cross seam runs the
  whole depth of the lounge at x = 408, between the full-width pieces A and B. The report doesn't say
  that `joins` was overruled. This came up in 7 of 2,000 drawn houses.
- If the owner would rather have the cheaper plan, it's the rule in NOTES.md that has to change: it
  holds only for one pile direction at a time.

**3. One room with a slanted wall takes three minutes.** A slanted wall is refused, so it has to be
given as steps. This is a 7 m square room with a corner cut off, in steps of 1 cm:

```
python3 -c 'print("roll 400\ntrim 5\nroom a 0,0 700,0",
  *(f"{700-i},{100+i} {699-i},{100+i}" for i in range(600)), "100,700 0,700")' | tmp/main
```

- Right: seconds at most. README.md gives 12 s for 400 rooms, and no limit on corners.
- Seen: 181 s and 194 s in two runs, and then a plan. Steps of 2 cm take 13 s, and steps of 5 cm take
  0.5 s, so only an outline made by a script or a drawing program is likely to meet this.

### For the owner to decide

Each job here has `roll 400` and `trim 5`, unless it says otherwise.

- **Should the report say when `precut` leaves out a cut?** With `precut`, `pile down` and the rooms
  `0,0 220,400`, `0,410 220,810` and `230,0 330,810`, a wide piece ends at 410 of 820 cm. The hall's
  piece lies beside it, so the report says just "Have the shop send it in one length." Leaving the cut
  out saves that piece, but the fitter gets the roll that the ticket says won't go up the stairs. See
  also the open question in NOTES.md.
- **Should a doorway that stops just short of a room be refused?** Take `pattern 39 64`, `pile down`,
  the rooms `0,0 300,300` and `0,310 300,600`, and the doorway `100,300 180,309`, a slip for 310. The
  rooms count as separate floors, so two pieces end 1 cm apart in the doorway, with patterns that
  don't match. The report says "There are no seams" and "matches at every seam". Only the drawing and
  the table show the gap.
- **Should THIN WALLS list corners too?** The rooms `0,0 200,100`, `0,100 100,300`, `0,200 300,300`
  and `200,100 300,200` go round a pillar that touches the outer wall at 200,100. They get one piece,
  which has to be cut in to that point, with no allowance there. The report promises 5 cm all round.
  Nor is it listed when two corners of a piece are 4 cm apart on a diagonal.
- **Should a seam be able to step sideways?** The room `0,0 500,500` is refused with the forbidden
  areas `0,50 330,100`, `400,0 450,330`, `170,400 500,450` and `50,170 100,500`. Two pieces would cover
  it, with a seam through 350,0, 350,250, 150,250 and 150,500. NOTES.md says that this is deliberate.
- **Is it all right that `seam-cost 0` can miss a shorter order?** The rooms `0,0 135,123` and
  `0,148 135,640` take 290 cm. With `roll 390` they take 266, and those cuts fit the wider roll. A
  narrower roll did better in 15 of 4,000 tries, by 8% at most. README.md promises only a good plan.

import ./testing/jobs { report_for }

expect [0, 25, 26, 27, 701, 702].map(index => label(index)).join(" ") == "A Z AA AB ZZ AAA"
expect square_meters(60_549) == "6.05 m²" and square_meters(99_950) == "10.00 m²"
expect report_for("roll 400\ntrim 5\nroom a 0,0 300,200").contains("There are no seams.")

const l_shape_report: [u8] = embed "../test/l_shape.out"

test "an L-shaped room, whose fill piece comes from the spare corner" {
  job = "roll 400\ntrim 5\npile down\nroom a 0,0 500,0 500,200 200,200 200,600 0,600"
  expect report_for(job) == l_shape_report.utf8_lossy()
}

const pile_up_report: [u8] = embed "../test/pile_up.out"

test "an L-shaped room left of 0,0 and above it, with the pile running up" {
  room = "room lounge -500,-600 0,-600 0,-400 -300,-400 -300,0 -500,0"
  expect report_for("roll 400\ntrim 5\npile up\n{room}") == pile_up_report.utf8_lossy()
}

const thin_wall_report: [u8] = embed "../test/thin_wall.out"

test "at a thin wall, the seam stays out of the doorway and the sides share the carpet" {
  rooms = "room a 0,0 380,300\nroom b 0,307 380,600\ndoorway d 150,300 230,307"
  expect report_for("roll 400\ntrim 10\npile down\n{rooms}") == thin_wall_report.utf8_lossy()
}

const full_width_report: [u8] = embed "../test/full_width.out"

test "the cheapest order for a room of the roll's width ends where its one piece does" {
  job = "roll 400\ntrim 5\npile down\nseam-cost 0\nroom box 0,0 390,450"
  expect report_for(job) == full_width_report.utf8_lossy()
}

const straight_report: [u8] = embed "../test/pattern_straight.out"
const patterned_job: [u8] = embed "../examples/patterned.job"

test "two full strips match if the repeat goes into their width" {
  expect report_for(patterned_job.utf8_lossy()) == straight_report.utf8_lossy()
}

const half_drop_report: [u8] = embed "../test/pattern_half_drop.out"

test "a half drop turns with the pile, and moves the second strip by half a repeat" {
  room = "room lounge 0,0 500,0 500,390 300,390 300,780 0,780"
  expect report_for("roll 400\ntrim 5\npile right\npattern 78 64 half-drop\n{room}")
    == half_drop_report.utf8_lossy()
}

const one_piece_report: [u8] = embed "../test/pattern_one_piece.out"

test "a pattern adds nothing to the order for one piece of the roll's width" {
  job = "roll 400\ntrim 5\npile down\npattern 40 64\nroom box 17,23 407,473"
  expect report_for(job) == one_piece_report.utf8_lossy()
}

test "an area that only borders the floor can be drawn" {
  area = each("100,0 500,5", "-50,0 0,5", "0,-9 20,0", "0,7 20,9")
  expect report_for("roll 40\ntrim 5\nroom a 0,0 100,7\nforbid g {area}").contains("ORDER")
}

test "the arrow points the way that the pile runs" {
  (way, arrow) = each(("down", "↓"), ("right", "→"), ("up", "↑"), ("left", "←"))
  expect report_for("roll 400\ntrim 5\npile {way}\nroom a 0,0 300,200").lines()[1]
    == "The pile runs {way} {arrow} in every piece. All sizes are in cm."
}

test "a seam across the page has its length" {
  expect report_for("roll 400\ntrim 5\npile right\nroom a -200,-500 300,280")
    .contains("\nA-B   -200,-110 to 300,-110     500\n")
}

// One piece has to lie on both sides of this wall, since no seam may touch the doorway.
const thin_wall = """
  roll 400
  room a 0,0 380,300
  room b 0,307 380,600
  doorway door 30,300 110,307
  """

test "the report says where a wall is too thin to leave the allowance on both sides" {
  expect report_for("trim 10\n{thin_wall}").ends_with("""

    THIN WALLS
    These pieces lie on both sides of a wall, and have less than 10 cm to trim there.
    The two sides share just the wall's thickness, so cut along its middle.

    Piece  Wall                Thickness
    A      0,300 to 30,307             7
    A      110,300 to 380,307          7

    ORDER
    Order 620 cm of the 400 cm roll.
    That's 24.80 m² of carpet for 22.59 m² of floor, with 10 cm to trim round each piece, except at the thin walls.

    """)

  expect not report_for("trim 3\n{thin_wall}").lower_ascii().contains("thin wall")
}

const readme: [u8] = embed "../README.md"
const flat_job: [u8] = embed "../examples/flat.job"

test "the README's example is what's really printed" {
  expect readme.contains(flat_job) and readme.contains(report_for(flat_job.utf8_lossy()))
}

test "the README's patterned example is what's really printed" {
  (_, some(ending)) =
    report_for(patterned_job.utf8_lossy()).cut_text("\nPiece ") else panic("no cuts")
  expect readme.contains(patterned_job) and readme.contains(ending)
}

test "the README's lengths for the flat are what's really printed" {
  (_, some(ending)) =
    report_for("precut\n{flat_job.utf8_lossy()}").cut_text("\nORDER\n") else panic("no order")
  expect readme.contains("\nORDER\n{ending.lines()[..2].join("\n")}\n```")
}

// Plain rooms: which way the pile runs, and how fill pieces are cut.
import ../plan { Plan }
import ../testing/jobs { plan_for }

test "one room takes its length and two allowances, the cheaper way round" {
  expect plan_for(["room a 0,0 390,500"]).length == 510
  expect plan_for(["room a 0,0 380,300"]) is Plan { pile: :down, length: 310, .. }
  expect plan_for(["room a 0,0 300,380"]) is Plan { pile: :right, length: 310, .. }
  expect plan_for(["room a 0,0 300,380", "pile up"]) is Plan { pile: :up, length: 390, .. }
}

test "separate rooms share the roll" {
  expect plan_for(["room a 0,0 280,500", "room b 1000,0 1100,450"]).length == 510
}

test "a fill piece comes from the offcut of an L-shaped room" {
  plan = plan_for(["pile down", "room a 0,0 500,0 500,200 200,200 200,600 0,600"])
  expect plan.length == 610 and plan.pieces.size == 2
}

test "a narrow fill piece is cut in lengths that lie side by side" {
  room = ["pile down", "room a 0,0 450,600"]
  expect plan_for(room + ["joins 0"]).length == 610 + 610
  expect plan_for(room + ["joins 1"]).length == 610 + 310
  expect plan_for(room).length == 610 + 210
  expect plan_for(room + ["min-length 201"]).length == 610 + 310
  expect plan_for(room + ["seam-cost 1000"]).length == 610 + 610
}

test "a fill piece is cut to suit two short offcuts" {
  // Two L-shaped rooms have spare corners that are 300 and 150 long.
  plan = plan_for([
    "pile down",
    "joins 1",
    "room a 0,0 390,0 390,200 300,200 300,500 0,500",
    "room b 500,0 890,0 890,250 800,250 800,400 500,400",
    "room fill 1000,0 1080,430",
  ])
  expect plan.length == 510 + 410 and plan.pieces.size == 4
}

test "an offcut is used even if it only just holds the shortest length" {
  plan = plan_for([
    "pile down",
    "room a 0,0 390,0 390,200 300,200 300,270 390,270 390,500 0,500",
    "room b 500,0 890,0 890,200 800,200 800,270 890,270 890,500 500,500",
    "room fill 1000,0 1080,100",
  ])
  expect plan.length == 510 + 510 and plan.pieces.size == 4
}

test "where it costs no carpet, no piece is a sliver" {
  room = "room a 0,0 {each(391, 409, 781, 799)},500"
  plan = plan_for(["pile down", "joins 0", "seam-cost {each(0, 25, 1000)}", room])
  expect plan.pieces.all(piece => piece.floor[0].width() >= 20)
}

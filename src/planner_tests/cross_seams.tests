// The seams that lead to pillars and to walls between doorways, and what `joins 0` does without.
import ../job { Job }
import ../plan { Plan }
import ../planner { NoPlan, make_plan }
import ../rect { Rect, bounds_of }
import ../region { Region }
import ../report
import ../seam_list
import ../testing/jobs { cross_seams, job_from, plan_for }

test "a seam leads to the wall between two doorways, since carpet can't be dropped over it" {
  plan = plan_for([
    "pile down",
    "room a 0,0 380,300",
    "room b 0,312 380,600",
    "doorway west 30,300 110,312",
    "doorway east 270,300 350,312",
  ])

  [upper, lower] = seam_list.seams_for(plan.pieces) else panic("expected a seam in each room")
  expect upper.line.left == lower.line.left and 170 <= upper.line.left <= 210
}

// A room of 380 by 500, with a pillar from 170,200 to 200,230.
const round_a_pillar = """
  room north 0,0 380,200
  room south 0,230 380,500
  room west 0,0 170,500
  room east 200,0 380,500
  """

test "a job is refused if no seam may reach a pillar" {
  expect plan_for([round_a_pillar, "forbid rug 100,100 300,300"]) fails NoPlan { names: ["rug"] }
}

test "a seam meets each of two pillars, though one strip is wide enough for the room" {
  // Two cross seams take 20 cm more roll than two seam lines do, and save 280 cm of seam.
  (setting, length) = each(("joins 0", 510), ("seam-cost 0", 510), ("seam-cost 25", 530))
  plan = plan_for([
    "pile down",
    setting,
    "room top 0,0 360,0 360,130 280,130 280,100 250,100 250,130 0,130",
    "room middle 0,130 360,350",
    "room bottom 0,350 80,350 80,380 110,380 110,350 360,350 360,500 0,500",
  ])

  pillar = each(Rect(250, 100, 280, 130), Rect(80, 350, 110, 380))
  expect seam_list.seams_for(plan.pieces).any(seam => seam.line.touches(pillar))
  expect plan.length == length
}

test "a seam meets each of 30 pillars or walls, though no two are in line" {
  set_time_limit(120s)
  (width, depth) = each((10, 10), (90, 12), (12, 90))
  obstacles = List.filled_by(30, i => {
    (x, y) = (50 + i * (width + 5), 50 + (7 * i % 30) * (depth + 5))
    Rect(x, y, x + width, y + depth)
  })

  var floor = Region([bounds_of(obstacles).grown(50)])
  for obstacle in obstacles { floor = floor.without(obstacle) }

  plan = make_plan(Job { floor, areas: [], roll_width: 400, trim: 5, pile: each(:down, :up) })
  seams = seam_list.seams_for(plan.pieces)
  for obstacle in obstacles { expect seams.any(seam => seam.line.touches(obstacle)) }
}

// A room of 600 by 390, with a pillar from 400,100 to 430,130.
const long_room = """
  room a 0,0 600,100
  room b 0,130 600,390
  room c 0,100 400,130
  room d 430,100 600,130
  """

test "two pieces meet across the room at a pillar, where that saves carpet and seam" {
  plan = plan_for([long_room])
  expect plan.length == 620 and plan.pieces.size == 2
  expect cross_seams(plan).sum(seam => seam.height()) == 360
}

test "two patterned pieces may meet across the room at a pillar" {
  expect plan_for([long_room, "pattern 40 64"]) is Plan { length: 650, pieces: [_, _], .. }
}

test "a cross seam crosses only the strip that has the pillar" {
  plan = plan_for(["pile right", long_room, "room beside 0,390 600,780"])
  expect plan.length == 620 + 610 and cross_seams(plan).sum(seam => seam.height()) == 360
}

const at_wall_report: [u8] = embed "../../test/cross_seam_at_wall.out"

test "a cross seam may meet a wall between two doorways" {
  job = job_from([
    "pile down",
    "room hall 0,0 390,0 390,300 190,300 190,900 0,900",
    "room study 202,312 390,900",
    "doorway north 300,300 380,312",
    "doorway west 190,800 202,880",
  ])
  plan = make_plan(job)
  expect plan.length == 920 and cross_seams(plan).sum(seam => seam.width()) == 378
  expect report.write(job, plan).bytes == at_wall_report
}

const pillar_report: [u8] = embed "../../test/pillar_no_joins.out"

test "with joins 0, a seam along the pile meets the pillar" {
  job = job_from(["joins 0", long_room])
  expect report.write(job, make_plan(job)).bytes == pillar_report
}

const no_joins_report: [u8] = embed "../../test/no_joins.out"

test "with joins 0, the pile turns to do without a cross seam, though that's dearer" {
  job = job_from([
    "joins 0",
    "room hall 0,0 135,489",
    "room lounge 143,0 471,489",
    "doorway d 135,81 143,241",
    "forbid hearth 409,224 471,489",
  ])
  plan = make_plan(job)
  expect cross_seams(plan).is_empty() and plan.length == 998
  expect report.write(job, plan).bytes == no_joins_report
}

const wall_to_wall_report: [u8] = embed "../../test/wall_to_wall.out"

test "with joins 0, each room may have its own seam along the pile" {
  // Any line through both rooms meets the sofa or the table.
  job = job_from([
    "pile down",
    "joins 0",
    "room upper 0,0 600,300",
    "room lower 0,310 600,600",
    "doorway door 20,300 100,310",
    "forbid sofa 0,50 320,150",
    "forbid table 280,400 600,500",
  ])
  plan = make_plan(job)
  expect cross_seams(plan).is_empty() and plan.pieces.size == 3
  expect report.write(job, plan).bytes == wall_to_wall_report
}

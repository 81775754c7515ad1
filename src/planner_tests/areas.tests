// How seams keep out of forbidden areas, and away from doorways.
import ../job_file
import ../pile { Pile }
import ../planner { NoPlan, make_plan }
import ../rect { Rect }
import ../region { Region }
import ../report
import ../seam_list
import ../testing/fitter { expect_can_be_fitted }
import ../testing/jobs { plan_for, site_of }

test "a cross join keeps out of a forbidden area" {
  lines = [
    "pile down",
    "joins 1",
    "room a 0,0 450,600",
    "forbid l 0,250 40,340",
    "forbid r 410,250 450,340",
  ]
  expect plan_for(lines).length == 610 + 341 + 10
}

test "the pile turns if that's the only way past a forbidden area" {
  lines = ["room a 0,0 700,700", "forbid bay 100,0 600,100"]
  expect plan_for(lines).pile is :left | :right
  expect plan_for(lines + ["pile down"]) fails NoPlan { .. }
}

test "no seam can avoid an area that's wider than the roll both ways" {
  expect plan_for(["room a 0,0 700,700", "forbid rug 100,100 500,500"]) fails NoPlan { .. }
}

// Such a room takes two lengths of the roll, wherever its one seam is.
type TwoStrips = Int where 410 <= it <= 780
type DoorPlace = Int where 0 <= it <= 330

test "where it costs no carpet, a seam is 60 cm from a doorway, or as far as it can be" (
  width: TwoStrips,
  door: DoorPlace,
  pile: Pile,
) {
  is_upright = pile is :up | :down
  corners = [(width, 900), (door, 0), (door + 80, 10)].map(((across, along)) => if is_upright {
    "{across},{along}"
  } else {
    "{along},{across}"
  })

  farthest = max(door - (width - 390), 390 - (door + 80))
  if farthest <= 0 { return }

  plan = plan_for([
    "pile {pile}",
    "joins 0",
    "room a 0,0 {corners[0]}",
    "doorway d {corners[1]} {corners[2]}",
  ])

  seams = seam_list.seams_for(plan.pieces)
  expect seams.size == 1

  at = if is_upright { seams[0].line.left } else { seams[0].line.top }
  expect max(door - at, at - (door + 80)) >= min(farthest, 60)
}

test "two rooms that interlock are cut off their hall, and each takes one strip" {
  plan = plan_for([
    "pile down",
    "room hall 0,0 600,100",
    "room left 0,100 300,100 300,300 200,300 200,600 0,600",
    "room right 310,100 600,100 600,600 210,600 210,310 310,310",
    "forbid sofa 0,150 300,280",
    "forbid table 210,320 600,500",
    "forbid desk 500,250 600,330",
  ])

  floors = plan.pieces.map(piece => Region(piece.floor).bounds())
  expect floors.has(Rect(0, 100, 300, 600)) and floors.has(Rect(210, 100, 600, 600))
}

// The radiator blocks every seam between the stool and the table, until the arm is cut off.
const crowded = """
  trim 5
  pile up
  room top 0,0 700,200
  room body 100,200 1100,900
  room arm 0,220 50,220 50,800 100,800 100,900 0,900
  forbid radiator -10,220 0,520
  forbid sofa 1,50 340,100
  forbid stool 200,100 340,225
  forbid table 300,500 640,650
  forbid desk 721,600 900,700
  forbid chair 850,750 1099,800
  """

test "a crowded floor that gets a plan on a narrow roll gets one on wider rolls" {
  job = job_file.parse("roll {each(366, 400, 457, 500)}\n{crowded}")
  expect_can_be_fitted(site_of(job), report.write(job, make_plan(job)))
}

test "a patterned job gets a plan if plain carpet does on the narrower roll" {
  roll = each("roll 361", "roll 400\npattern 40 64")
  expect make_plan(job_file.parse("{roll}\n{crowded}")).length > 0
}

test "narrower strips are tried before a seam that only parts other areas" {
  // The other way round, this job would take 2715 cm.
  expect make_plan(job_file.parse("roll 420\npattern 50 64\nseam-cost 0\n{crowded}")).length <= 2698
}

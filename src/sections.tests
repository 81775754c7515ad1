import ./pattern { Pattern }
import ./testing/jobs { job_from }

fn sections_of(lines: [Str], pattern: Pattern? = none) -> List<Rect> {
  job = job_from(lines)
  floors = for_job(Job { ..job, pattern }).flat_map(divided => divided.floors)
  floors.map(floor => floor.bounds()).sorted_by(rect => (rect.left, rect.top))
}

test "a floor that straight lines can cover stays whole" {
  expect sections_of(["room a 0,0 900,600", "forbid rug 100,100 480,200", "room b 0,700 100,800"])
    == [Rect(0, 0, 900, 600), Rect(0, 700, 100, 800)]
}

test "staggered areas are parted where the seam is shortest" {
  expect sections_of([
    "room upper 0,0 700,300",
    "room passage 300,300 400,400",
    "room lower 0,400 700,700",
    "forbid sofa 50,50 400,200",
    "forbid table 300,500 650,650",
  ]) == [Rect(0, 0, 700, 300), Rect(0, 300, 700, 700)]
}

test "a seam crosses only part of the floor if another area is in its way" {
  expect sections_of([
    "room hall 0,0 900,600",
    "forbid sofa 0,50 350,200",
    "forbid table 300,400 650,550",
    "forbid cabinet 800,100 900,500",
  ]) == [Rect(0, 0, 651, 201), Rect(0, 201, 651, 600), Rect(651, 0, 900, 600)]
}

test "names just the areas that are in the way" {
  expect sections_of([
    "room hall 0,0 900,600",
    "forbid sofa 0,50 350,200",
    "forbid table 300,150 650,550",
    "forbid cabinet 800,100 900,500",
  ]) fails Blocked { names: ["sofa", "table"], .. }
}

test "the seam may be level with the edge of an area that it doesn't touch" {
  expect sections_of([
    "room upper 250,0 600,200",
    "room passage 300,200 350,300",
    "room lower 0,300 350,600",
    "forbid sofa 290,0 600,299",
    "forbid hearth 0,250 299,300",
  ]) == [Rect(0, 300, 350, 600), Rect(250, 0, 600, 300)]
}

test "the seam between two sections keeps away from a doorway" {
  lines = ["room hall 0,0 700,700", "forbid sofa 50,50 400,200", "forbid table 300,500 650,650"]
  expect sections_of(lines)[0].bottom == 201
  expect sections_of(lines + ["doorway door 700,120 710,200"])[0].bottom == 260
}

test "a seam across the floor meets a pillar that's in line with a doorway" {
  expect sections_of([
    "room north 0,0 380,200",
    "room south 0,230 380,500",
    "room west 0,0 170,500",
    "room east 200,0 380,500",
    "doorway door 150,-10 230,0",
  ]) == [Rect(0, -10, 380, 200), Rect(0, 200, 380, 500)]
}

test "no cross seam meets a pillar that's level with a forbidden area" {
  room = job_from([
    "room north 0,0 380,200",
    "room south 0,230 380,500",
    "room west 0,0 170,500",
    "room east 200,0 380,500",
    "forbid rug 250,190 300,240",
    "forbid sofa 0,0 100,100",
  ])
  expect cut_at_holes(room, room.floor) fails Blocked { names: ["rug"], .. }
  expect cut_at_holes(Job { ..room, areas: [] }, room.floor)
    is Sections { floors: [_, _], weight: 350, has_cross_seam: true }
}

const wide_repeat = Pattern { across: 100, along: 64 }

test "a patterned floor stays whole if some phase suits all its areas" {
  lines = ["room hall 0,0 900,700", "forbid sofa 1,50 389,200", "forbid table 401,500 789,650"]
  expect sections_of(lines, wide_repeat) == [Rect(0, 0, 900, 700)]
}

test "areas that no one phase suits are parted, though plain carpet could span them" {
  lines = [
    "room hall 0,0 800,700",
    "forbid rug 1,50 389,200",
    "forbid sofa 451,50 650,200",
    "forbid table 600,500 799,650",
  ]

  expect sections_of(lines) == [Rect(0, 0, 800, 700)]
  expect sections_of(lines, wide_repeat) == [Rect(0, 0, 800, 201), Rect(0, 201, 800, 700)]
}

test "names the areas that need different phases" {
  lines = ["room hall 0,0 900,700", "forbid sofa 1,50 389,200", "forbid table 402,500 790,650"]
  expect sections_of(lines, wide_repeat) fails Blocked { names: ["table", "sofa"], .. }
}

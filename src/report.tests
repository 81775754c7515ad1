import ./job_file
import ./planner

fn report_for(text: Str) -> Text {
  job = job_file.parse(text)
  write(job, planner.make_plan(job))
}

expect [0, 25, 26, 27, 701, 702].map(index => label(index)).join(" ") == "A Z AA AB ZZ AAA"
expect square_meters(60_549) == "6.05 m²" and square_meters(99_950) == "10.00 m²"
expect report_for("roll 400\ntrim 5\nroom a 0,0 300,200").contains("There are no seams.")

const l_shape_report: [u8] = embed "../test/l_shape.out"

test "an L-shaped room, whose fill piece comes from the spare corner" {
  job = "roll 400\ntrim 5\npile down\nroom a 0,0 500,0 500,200 200,200 200,600 0,600"
  expect report_for(job) == l_shape_report.utf8_lossy()
}

test "an area that only borders the floor can be drawn" {
  area = each("100,0 500,5", "-50,0 0,5", "0,-9 20,0", "0,7 20,9")
  expect report_for("roll 40\ntrim 5\nroom a 0,0 100,7\nforbid g {area}").contains("ORDER")
}

test "the arrow points the way that the pile runs" {
  (way, arrow) = each(("down", "↓"), ("right", "→"), ("up", "↑"), ("left", "←"))
  expect report_for("roll 400\ntrim 5\npile {way}\nroom a 0,0 300,200").lines()[1]
    == "The pile runs {way} {arrow} in every piece. All sizes are in cm."
}

test "a seam across the page has its length" {
  expect report_for("roll 400\ntrim 5\npile right\nroom a -200,-500 300,280")
    .contains("\nA-B   -200,-110 to 300,-110     500\n")
}

const readme: [u8] = embed "../README.md"
const flat_job: [u8] = embed "../examples/flat.job"

test "the README's example is what's really printed" {
  expect readme.contains(flat_job) and readme.contains(report_for(flat_job.utf8_lossy()))
}

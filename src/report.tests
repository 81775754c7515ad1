import ./job_file
import ./planner

fn report_for(text: Str) -> Text {
  job = job_file.parse(text)
  write(job, planner.make_plan(job))
}

expect [0, 25, 26, 27, 701, 702].map(index => label(index)).join(" ") == "A Z AA AB ZZ AAA"
expect square_meters(60_549) == "6.05 m²" and square_meters(99_950) == "10.00 m²"
expect report_for("roll 400\ntrim 5\nroom a 0,0 300,200").contains("There are no seams.")

test "an L-shaped room, whose fill piece comes from the spare corner" {
  expect report_for("roll 400\ntrim 5\npile down\nroom a 0,0 500,0 500,200 200,200 200,600 0,600")
    == """
      SEAM PLAN
      The pile runs down in every piece. All sizes are in cm.

      Seam  Runs              Length
      A-B   390,0 to 390,200     200

      CUTTING DIAGRAM
      The roll is seen pile side up, with the pile running down.

      Piece  Cut        Across   Along    Lies from
      A      400 x 610  0-400    0-610    0,0 to 390,600
      B      120 x 210  210-330  210-420  390,0 to 500,200
      A isn't a full rectangle: its spare carpet goes to B.

      ORDER
      Order 610 cm of the 400 cm roll.
      That's 24.40 m² of carpet for 18.00 m² of floor, with 5 cm to trim round each piece.

      """
}

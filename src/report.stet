// Writes a plan out for the fitter.
import unicode
import ./cut_list { Cut }
import ./drawing { Picture, Shape }
import ./job { Job }
import ./pattern { Pattern }
import ./plan { Plan }
import ./precut
import ./rect { Rect }
import ./rules
import ./seam_list { Seam }
import ./thin_walls { ThinWall }

pub fn write(job: Job, plan: Plan) -> Text {
  // No plan is written out unless it has passed the check.
  proved require rules.keeps_every_rule(job, plan)

  seams = seam_list.seams_for(plan.pieces)
  walls = thin_walls.walls_for(plan.pieces, job.trim)
  cuts = cut_list.cuts_for(plan)
  var parts: List<Text> = [seam_plan(job, plan, seams), cutting_diagram(job, plan, cuts)]
  if not walls.is_empty() { parts.push(wall_warning(job, walls)) }
  parts.push(order(job, plan, cuts, walls))
  parts.join("\n")
}

// Names the pieces A to Z, and then AA, AB and so on.
fn label(index: Int) -> Text {
  letter = "{Char('A' + u8(index % 26))}"
  if index < 26 { letter } else { label(index / 26 - 1) + letter }
}

fn seam_plan(job: Job, plan: Plan, seams: [Seam]) -> Text {
  var shapes = List<Shape>()
  for index, piece in plan.pieces {
    shapes.push(Shape { label: label(index), rects: piece.floor })
  }

  shaded = job.areas.filter_map(area => area.rect.contact(job.floor.bounds()))
  """
    SEAM PLAN
    The pile runs {plan.pile} {plan.pile.arrow} in every piece. All sizes are in cm.
    Seams are dashed, and the areas that they keep out of are shaded.

    {drawing.draw(Picture { shapes, shaded, has_seams: true, columns: 64 })}
    {seam_table(seams)}
    """
}

fn seam_table(seams: [Seam]) -> Text {
  if seams.is_empty() { return "There are no seams.\n" }

  var rows: List<List<Text>> = [["Seam", "Runs", "Length"]]
  for seam in seams {
    rows.push(["{label(seam.first)}-{label(seam.second)}", corners(seam.line), "{seam.length()}"])
  }

  unicode.format_table(rows, [:left, :left, :right])
}

fn cutting_diagram(job: Job, plan: Plan, cuts: [Cut]) -> Text {
  var shapes: List<Shape> = [Shape { label: "", rects: [Rect(0, 0, job.roll_width, plan.length)] }]
  for index in 0..cuts.size {
    shapes.push(Shape { label: label(index), rects: cut_list.taken_for(cuts, index).rects })
  }

  """
    CUTTING DIAGRAM
    The roll is seen pile side up, with the pile running down ↓. Waste is dotted.

    {drawing.draw(Picture { shapes, has_seams: false, columns: 40 })}
    {cut_table(cuts)}
    """
}

fn cut_table(cuts: [Cut]) -> Text {
  var rows: List<List<Text>> = [["Piece", "Cut", "Across", "Along", "Lies from"]], notes = ""
  for index, cut in cuts {
    blank = cut.blank
    rows.push([
      label(index),
      "{blank.width()} x {blank.height()}",
      "{blank.left}-{blank.right}",
      "{blank.top}-{blank.bottom}",
      corners(cut.lies_on),
    ])

    others = cut.spare_goes_to.map(other => label(other))
    if not others.is_empty() {
      notes.add(
        "{label(index)} isn't a full rectangle: its spare carpet goes to {others.join(", ")}.\n"
      )
    }
  }

  unicode.format_table(rows, []) + notes
}

fn wall_warning(job: Job, walls: [ThinWall]) -> Text {
  var rows: List<List<Text>> = [["Piece", "Wall", "Thickness"]]
  for wall in walls {
    rows.push([label(wall.piece), corners(wall.rect), "{wall.thickness}"])
  }

  """
    THIN WALLS
    These pieces lie on both sides of a wall, and have less than {job.trim} cm to trim there.
    The two sides share just the wall's thickness, so cut along its middle.

    {unicode.format_table(rows, [:left, :left, :right])}
    """
}

fn corners(rect: Rect) -> Text { "{rect.left},{rect.top} to {rect.right},{rect.bottom}" }

fn order(job: Job, plan: Plan, cuts: [Cut], walls: [ThinWall]) -> Text {
  var text = "ORDER\nOrder {plan.length} cm of the {job.roll_width} cm roll.\n"
  if job.is_precut { text.add(precut_line(job, plan, cuts)) }
  text.add(area_line(job, plan, walls))
  if job.pattern is some(pattern) { text.add(pattern_line(pattern)) }
  text
}

fn precut_line(job: Job, plan: Plan, cuts: [Cut]) -> Text {
  lengths = precut.lengths_for(cuts.map(cut => cut.blank), job.roll_width, plan.length)
  if lengths.size == 1 { return "Have the shop send it in one length.\n" }

  listed = lengths.map(length => "{length}").join(", ")
  "Have the shop cut it into {lengths.size} lengths: {listed} cm.\n"
}

fn area_line(job: Job, plan: Plan, walls: [ThinWall]) -> Text {
  carpet = square_meters(job.roll_width * plan.length)
  floor = square_meters(job.floor.area())
  exception = if walls.is_empty() { "" } else { ", except at the thin walls" }
  "That's {carpet} of carpet for {floor} of floor, with {job.trim} cm to trim round each piece{exception}.\n"
}

fn pattern_line(pattern: Pattern) -> Text {
  repeat = "{pattern.across} cm across and {pattern.along} cm along"
  drop = if pattern.is_half_drop { ", with a half drop" } else { "" }
  "The pattern repeats every {repeat}{drop}, and matches at every seam.\n"
}

fn square_meters(square_cm: Int) -> Text {
  hundredths = (square_cm + 50) / 100
  "{hundredths / 100}.{(hundredths % 100).zero_pad(2)} m²"
}

// Reads a report back from its text, which is all that the fitter has.
import ../pattern { Pattern }
import ../rect { Rect }

pub data SeamRow { labels: List<Text>, line: Rect, length: Int }

pub data CutRow {
  label: Text,
  size: (Int, Int),
  blank: Rect,
  lies_on: Rect,
  spare_goes_to: List<Text> = [],
}

pub data WallRow { label: Text, rect: Rect, thickness: Int }

pub data Drawing {
  glyphs: List<List<Char>>,       // by row and column
  labels: Map<Text, (Int, Int)>,  // the column and row of each
  xs: Map<Int, Int>,              // by column, for those that the ruler marks
  ys: Map<Int, Int>,              // by row
}

pub data Printout {
  pile: Text,  // as a word and an arrow
  seam_plan: Drawing,
  seams: List<SeamRow>,
  cutting_diagram: Drawing,
  cuts: List<CutRow>,
  thin_walls: List<WallRow>,
  length: Int,
  shop_lengths: List<Int>?,
  roll_width: Int,
  trim: Int,
  promises_trim_everywhere: Bool,
  carpet_area: Int,  // in square centimeters
  floor_area: Int,
  pattern: Pattern?,
}

pub fn read(report: Str) -> Printout {
  (floor_part, some(rest)) = report.cut_text("\n\nCUTTING DIAGRAM\n") else panic("no diagram")
  (middle, some(order)) = rest.cut_text("\n\nORDER\n") else panic("no order")
  (roll_part, wall_part) = middle.cut_text("\n\nTHIN WALLS\n")
  (heading, seam_plan, seam_table) = divide(floor_part)
  (_, cutting_diagram, cut_table) = divide(roll_part)
  ["The", "pile", "runs", way, arrow, ..] =
    heading.lines()[1].words().list() else panic("the pile isn't given")
  ["Order", length, "cm", "of", "the", width, "cm", "roll."] =
    order.lines()[0].words().list() else panic("the order isn't given")
  shop_lengths = read_shop_lengths(order.lines()[1], number(length))
  last_lines = order.lines()[if shop_lengths is none { 1 } else { 2 }..]
  [_, carpet, "m²", "of", "carpet", "for", floor, "m²", "of", "floor,", "with", trim, ..] =
    last_lines[0].words().list() else panic("the areas aren't given")

  Printout {
    pile: "{way} {arrow}",
    seam_plan: read_drawing(seam_plan.lines()),
    seams: seam_table.lines()[1..].map(line => read_seam(line)),
    cutting_diagram: read_drawing(cutting_diagram.lines()),
    cuts: read_cuts(cut_table.lines()[1..]),
    thin_walls: if wall_part is some(part) { read_walls(part) } else { [] },
    length: number(length),
    shop_lengths,
    roll_width: number(width),
    trim: number(trim),
    promises_trim_everywhere: order.contains("round each piece.\n"),
    carpet_area: square_cm(carpet),
    floor_area: square_cm(floor),
    pattern: read_pattern(last_lines[1..]),
  }
}

fn read_shop_lengths(line: Str, order: Int) -> List<Int>? {
  if line == "Have the shop send it in one length." { return [order] }

  rest = try line.strip_prefix("Have the shop cut it into ")
  (count, some(listed)) = rest.cut_text(" lengths: ") else panic("no lengths: {line}")
  lengths = listed.trim_suffix(" cm.").split_text(", ").map(word => number(word))
  expect lengths.size == number(count) and lengths.size > 1
  lengths
}

fn read_pattern(last_lines: [Str]) -> Pattern? {
  line = try last_lines.first()
  expect last_lines.size == 1
  ["The", "pattern", "repeats", "every", across, "cm", "across", "and", along, "cm", "along,", ..] =
    line.words().list() else panic("not a pattern: {line}")
  Pattern { across: number(across), along: number(along), is_half_drop: line.contains("half drop") }
}

// Returns a part's heading, drawing and table. The drawing may have blank lines of its own.
fn divide(part: Str) -> (Text, Text, Text) {
  paragraphs = part.split_text("\n\n").list()
  last = paragraphs.size - 1
  (paragraphs[0], paragraphs[1..last].join("\n\n"), paragraphs[last])
}

fn read_seam(line: Str) -> SeamRow {
  [labels, from, "to", to, length] = line.words().list() else panic("not a seam: {line}")
  SeamRow {
    labels: labels.split('-').map(label => "{label}"),
    line: between(from, to),
    length: number(length),
  }
}

fn read_cuts(lines: [Str]) -> List<CutRow> {
  var cuts = Map<Text, CutRow>()
  for line in lines {
    if line.cut_text(" isn't a full rectangle: its spare carpet goes to ")
        is (giver, some(takers)) {
      cuts[giver].spare_goes_to = takers.trim_suffix(".").split_text(", ").map(label => "{label}")
      continue
    }

    [label, width, "x", length, across, along, from, "to", to] =
      line.words().list() else panic("not a cut: {line}")
    ((left, right), (top, bottom)) = (pair(across, "-"), pair(along, "-"))
    expect not cuts.has(label)
    cuts[label] = CutRow {
      label,
      size: (number(width), number(length)),
      blank: Rect(left, top, right, bottom),
      lies_on: between(from, to),
    }
  }

  cuts.values()
}

fn read_walls(part: Str) -> List<WallRow> {
  (_, some(wall_table)) = part.cut_text("\n\n") else panic("no table of walls")
  wall_table.lines()[1..].map(line => {
    [label, from, "to", to, thickness] = line.words().list() else panic("not a wall: {line}")
    WallRow { label, rect: between(from, to), thickness: number(thickness) }
  })
}

fn read_drawing(lines: [Str]) -> Drawing {
  glyphs = lines[1..].map(line => line.char_list())
  var drawing = Drawing { glyphs, labels: Map(), xs: Map(), ys: Map() }
  for (column, word) in words_in(lines[0]) { drawing.xs[column] = number(word) }
  for row, line in lines[1..] {
    for (column, word) in words_in(line) {
      if word.to_int() is some(y) {
        drawing.ys[row] = y
      } else {
        expect not drawing.labels.has(word)
        drawing.labels[word] = (column, row)
      }
    }
  }

  drawing
}

// Returns the labels and numbers in a line of a drawing, each with the column that it starts in.
fn words_in(line: Str) -> List<(Int, Text)> {
  var words = List<(Int, Text)>(), is_in_word = false
  for column, glyph in line.char_list() {
    is_written = glyph is 'A'..='Z' | '0'..='9' | '-'
    if is_written and not is_in_word { words.push((column, "")) }
    if is_written { words[words.size - 1].1.push_char(glyph) }
    is_in_word = is_written
  }

  words
}

fn number(word: Str) -> Int { word.to_int() else panic("not a number: {word}") }

fn pair(word: Str, separator: Str) -> (Int, Int) {
  (first, some(second)) = word.cut_text(separator) else panic("not a pair: {word}")
  (number(first), number(second))
}

fn between(from: Str, to: Str) -> Rect {
  ((left, top), (right, bottom)) = (pair(from, ","), pair(to, ","))
  Rect(left, top, right, bottom)
}

fn square_cm(square_meters: Str) -> Int {
  (whole, hundredths) = pair(square_meters, ".")
  10_000 * whole + 100 * hundredths
}

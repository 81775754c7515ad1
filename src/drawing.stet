// Draws labeled shapes in text. The scale is rough, since every edge gets a column or a row of its
// own, so that no thin wall or narrow piece disappears.
import ./rect { Rect, bounds_of }
import ./region { x_edges, y_edges }

// A shape with no label is waste. Where shapes overlap, the later one shows.
pub data Shape { label: Text, rects: List<Rect> }

pub data Picture {
  shapes: List<Shape>,
  shaded: List<Rect> = [],
  has_seams: Bool,  // whether the lines between shapes are dashed
  columns: Int,     // about how wide to draw it
}

const usual_max_rows = 36

// Maps each edge, in order, to its column or row.
type Axis { places: Map<Int, Int>, last: Int }

// Each span in `roomy` gets at least that many steps, to make room for what's written in it. One
// with no extent, such as a shaded area that only borders the floor, has nothing in it.
fn Axis.new(edges: [Int], cm_per_step: Int, roomy: [(Int, Int, Int)]) -> Axis {
  var places = Map.of_pairs([(edges[0], 0)]), last = 0
  for i in 1..edges.size {
    last += max((edges[i] - edges[i - 1] + cm_per_step / 2) / cm_per_step, 1)
    for (from, to, steps) in roomy {
      if from < to and to == edges[i] { last = max(last, places[from] + steps) }
    }

    places[edges[i]] = last
  }

  Axis { places, last }
}

// The characters sit on the corners of a grid of squares, so that lines can run through them.
type Canvas {
  across: Axis,
  down: Axis,
  owners: Map<(Int, Int), Int>,  // the shape in each square
}

fn Canvas.new(picture: Picture) -> Canvas {
  solid = picture.shapes.flat_map(shape => shape.rects)
  bounds = bounds_of(solid)
  cm_per_column = bounds.width().ceil_div(picture.columns)
  cm_per_row = max(2 * cm_per_column, bounds.height().ceil_div(usual_max_rows))

  labels = picture.shapes.map(shape => (shape.label_rect(), shape.label.size))
    + picture.shaded.map(rect => (rect, 1))
  widths = labels.map(((rect, size)) => (rect.left, rect.right, size + 1))
  heights = labels.map(((rect, _)) => (rect.top, rect.bottom, 2))
  var canvas = Canvas {
    across: Axis(x_edges(solid + picture.shaded), cm_per_column, widths),
    down: Axis(y_edges(solid + picture.shaded), cm_per_row, heights),
    owners: Map(),
  }

  for index, shape in picture.shapes {
    for rect in shape.rects {
      squares = canvas.place(rect)
      for y in squares.top..squares.bottom {
        for x in squares.left..squares.right { canvas.owners[(x, y)] = index }
      }
    }
  }

  canvas
}

fn Shape.label_rect(self) -> Rect {
  @rects.max_by(rect => (min(rect.width(), rect.height()), rect.area()))
    else panic("no shape is empty")
}

fn Canvas.place(self, rect: Rect) -> Rect {
  Rect(
    @across.places[rect.left],
    @down.places[rect.top],
    @across.places[rect.right],
    @down.places[rect.bottom],
  )
}

// Indexed by the arms that a corner has: 1 for up, 2 for right, 4 for down and 8 for left.
const solid_lines = " ╵╶└╷│┌├╴┘─┴┐┤┬┼".char_list()

// Returns the character for the corner at the top left of a square.
fn Canvas.glyph(self, picture: Picture, x: Int, y: Int) -> Char {
  clockwise = [(x - 1, y - 1), (x, y - 1), (x, y), (x - 1, y)].map(square => @owner(square))
  var arms = 0
  for i in 0..4 {
    if clockwise[i] != clockwise[(i + 1) % 4] { arms += 1 << i }
  }

  is_seam = picture.has_seams and clockwise.all(owner => owner is not none)
  if is_seam and arms == 1 + 4 { return '┊' }
  if is_seam and arms == 2 + 8 { return '┄' }
  if arms == 0 and clockwise[0] is some(owner) and picture.shapes[owner].label.is_empty() {
    return '·'
  }

  solid_lines[arms]
}

fn Canvas.owner(self, square: (Int, Int)) -> Int? { @owners.get(square) }

pub fn draw(picture: Picture) -> Text {
  canvas = Canvas(picture)
  var rows = List.filled_by(canvas.down.last + 1, y => {
    List.filled_by(canvas.across.last + 1, x => canvas.glyph(picture, x, y))
  })

  for rect in picture.shaded {
    area = canvas.place(rect)
    for y in area.top..=area.bottom {
      for x in area.left..=area.right {
        if rows[y][x] == ' ' { rows[y][x] = '░' }
      }
    }
  }

  for shape in picture.shapes {
    area = canvas.place(shape.label_rect())
    start = (area.left + area.right - shape.label.size + 1) / 2
    for i, letter in shape.label.char_list() {
      rows[(area.top + area.bottom) / 2][start + i] = letter
    }
  }

  canvas.with_rulers(rows)
}

// Writes the x of each edge above it, where there's room, and the y of each edge to its left.
fn Canvas.with_rulers(self, rows: [List<Char>]) -> Text {
  var margins: List<Text> = List.filled(rows.size, ""), margin_width = 0, ruler = ""
  for y, row in @down.places {
    margins[row] = "{y}"
    margin_width = max(margin_width, margins[row].size)
  }

  for x, column in @across.places {
    if ruler.is_empty() or ruler.size < column { ruler = ruler.pad_end(column) + "{x}" }
  }

  var text = "{" ".repeat(margin_width)} {ruler}\n"
  for i, row in rows {
    var line = "{margins[i].pad_start(margin_width)} "
    for glyph in row { line.push_char(glyph) }
    text.add("{line.trim_end()}\n")
  }

  text
}

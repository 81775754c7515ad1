import ./region { Region }
import ./testing/cells { Block }

test "draws walls, seams, shading and rulers" {
  shapes: List<Shape> = [
    Shape { label: "A", rects: [Rect(0, 0, 80, 80)] },
    Shape { label: "B", rects: [Rect(80, 0, 160, 40)] },
  ]
  picture = Picture { shapes, shaded: [Rect(0, 40, 20, 80)], has_seams: true, columns: 16 }
  expect draw(picture).lines() == [
    "   0 20    80      160",
    " 0 ┌───────┬───────┐",
    "   │       ┊   B   │",
    "40 │░░ A   ├───────┘",
    "   │░░     │",
    "80 └───────┘",
  ]
}

test "even a tiny shape shows its label, and the waste is dotted" {
  shapes: List<Shape> = [
    Shape { label: "", rects: [Rect(0, 0, 1000, 400)] },
    Shape { label: "AB", rects: [Rect(0, 0, 1, 1)] },
  ]
  expect draw(Picture { shapes, has_seams: false, columns: 10 }).lines() == [
    "    0  1         1000",
    "  0 ┌──┬─────────┐",
    "    │AB│·········│",
    "  1 ├──┘·········│",
    "    │············│",
    "400 └────────────┘",
  ]
}

test "no label hides another" (blocks: [Block; 5]) {
  rects = Region(blocks.map(block => block.rect())).rects
  shapes = List.filled_by(rects.size, i => Shape { label: "<{i}>", rects: [rects[i]] })
  text = draw(Picture { shapes, has_seams: true, columns: 4 })
  for shape in shapes { expect text.count(shape.label) == 1 }
}

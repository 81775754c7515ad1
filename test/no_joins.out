SEAM PLAN
The pile runs down ↓ in every piece. All sizes are in cm.
Seams are dashed, and the areas that they keep out of are shaded.

    0                135                              390       471
  0 ┌────────────────┐ ┌──────────────────────────────┬─────────┐
    │                │ │                              ┊         │
    │                │ │                              ┊         │
    │                │ │                              ┊         │
    │                │ │                              ┊         │
 81 │                └─┘                              ┊         │
    │                ░░░                              ┊         │
    │                ░░░                              ┊         │
    │                ░░░                              ┊         │
    │                ░░░                              ┊         │
    │                ░░░                              ┊         │
    │                ░░░                              ┊         │
    │                ░░░                              ┊         │
    │                ░░░                              ┊         │
224 │                ░░░                              ┊ ░░░░░░░░│
241 │                ┌─┐                              ┊ ░░░B░░░░│
    │                │ │                              ┊ ░░░░░░░░│
    │                │ │                              ┊ ░░░░░░░░│
    │                │ │                              ┊ ░░░░░░░░│
    │                │ │                              ┊ ░░░░░░░░│
    │                │ │                              ┊ ░░░░░░░░│
    │                │ │                              ┊ ░░░░░░░░│
    │                │ │                              ┊ ░░░░░░░░│
    │                │ │              A               ┊ ░░░░░░░░│
    │                │ │                              ┊ ░░░░░░░░│
    │                │ │                              ┊ ░░░░░░░░│
    │                │ │                              ┊ ░░░░░░░░│
    │                │ │                              ┊ ░░░░░░░░│
    │                │ │                              ┊ ░░░░░░░░│
    │                │ │                              ┊ ░░░░░░░░│
    │                │ │                              ┊ ░░░░░░░░│
489 └────────────────┘ └──────────────────────────────┴─────────┘

Seam  Runs              Length
A-B   390,0 to 390,489     489

CUTTING DIAGRAM
The roll is seen pile side up, with the pile running down ↓. Waste is dotted.

    0        91                             400
  0 ┌───────────────────────────────────────┐
    │                                       │
    │                                       │
    │                                       │
    │                                       │
    │                                       │
    │                                       │
    │                                       │
    │                                       │
    │                   A                   │
    │                                       │
    │                                       │
    │                                       │
    │                                       │
    │                                       │
    │                                       │
    │                                       │
    │                                       │
499 ├────────┬──────────────────────────────┤
    │        │······························│
    │        │······························│
    │        │······························│
    │        │······························│
    │        │······························│
    │        │······························│
    │        │······························│
    │        │······························│
    │   B    │······························│
    │        │······························│
    │        │······························│
    │        │······························│
    │        │······························│
    │        │······························│
    │        │······························│
    │        │······························│
    │        │······························│
998 └────────┴──────────────────────────────┘

Piece  Cut        Across  Along    Lies from
A      400 x 499  0-400   0-499    0,0 to 390,489
B      91 x 499   0-91    499-998  390,0 to 471,489

THIN WALLS
These pieces lie on both sides of a wall, and have less than 5 cm to trim there.
The two sides share just the wall's thickness, so cut along its middle.

Piece  Wall                Thickness
A      135,0 to 143,81             8
A      135,241 to 143,489          8

ORDER
Order 998 cm of the 400 cm roll.
That's 39.92 m² of carpet for 22.77 m² of floor, with 5 cm to trim round each piece, except at the thin walls.

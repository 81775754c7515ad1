SEAM PLAN
The pile runs down ↓ in every piece. All sizes are in cm.
Seams are dashed, and the areas that they keep out of are shaded.

    0                        150          230                      380
  0 ┌──────────────────────────────────────────────────────────────┐
    │                                                              │
    │                                                              │
    │                                                              │
    │                                                              │
    │                                                              │
    │                                                              │
    │                                                              │
    │                                                              │
    │                              A                               │
    │                                                              │
    │                                                              │
    │                                                              │
    │                                                              │
    │                                                              │
    │                                                              │
    │                                                              │
    │                                                              │
300 └────────────────────────┐░░░░░░░░░░░░┌────────────────────────┘
                             │░░░░░░░░░░░░│
307 ┌────────────────────────┘░░░░░░░░░░░░└────────────────────────┐
    │                                                              │
    │                                                              │
    │                                                              │
    │                                                              │
    │                                                              │
    │                                                              │
    │                                                              │
    │                                                              │
    │                                                              │
    │                                                              │
    │                                                              │
    │                                                              │
    │                                                              │
    │                                                              │
    │                                                              │
    │                                                              │
600 └──────────────────────────────────────────────────────────────┘

There are no seams.

CUTTING DIAGRAM
The roll is seen pile side up, with the pile running down ↓. Waste is dotted.

    0                                       400
  0 ┌───────────────────────────────────────┐
    │                                       │
    │                                       │
    │                                       │
    │                                       │
    │                                       │
    │                                       │
    │                                       │
    │                                       │
    │                                       │
    │                                       │
    │                                       │
    │                                       │
    │                                       │
    │                                       │
    │                   A                   │
    │                                       │
    │                                       │
    │                                       │
    │                                       │
    │                                       │
    │                                       │
    │                                       │
    │                                       │
    │                                       │
    │                                       │
    │                                       │
    │                                       │
    │                                       │
    │                                       │
    │                                       │
620 └───────────────────────────────────────┘

Piece  Cut        Across  Along  Lies from
A      400 x 620  0-400   0-620  0,0 to 380,600

THIN WALLS
These pieces lie on both sides of a wall, and have less than 10 cm to trim there.
The two sides share just the wall's thickness, so cut along its middle.

Piece  Wall                Thickness
A      0,300 to 150,307            7
A      230,300 to 380,307          7

ORDER
Order 620 cm of the 400 cm roll.
That's 24.80 m² of carpet for 22.59 m² of floor, with 10 cm to trim round each piece, except at the thin walls.

SEAM PLAN
The pile runs right → in every piece. All sizes are in cm.
Seams are dashed, and the areas that they keep out of are shaded.

    0                                     300                      500
  0 ┌──────────────────────────────────────────────────────────────┐
    │                                                              │
    │                                                              │
    │                                                              │
    │                                                              │
    │                                                              │
    │                                                              │
    │                                                              │
    │                                                              │
    │                              A                               │
    │                                                              │
    │                                                              │
    │                                                              │
    │                                                              │
    │                                                              │
    │                                                              │
    │                                                              │
    │                                                              │
390 ├┄┄┄┄┄┄┄┄┄┄┄┄┄┄┄┄┄┄┄┄┄┄┄┄┄┄┄┄┄┄┄┄┄┄┄┄┄┬────────────────────────┘
    │                                     │
    │                                     │
    │                                     │
    │                                     │
    │                                     │
    │                                     │
    │                                     │
    │                                     │
    │                  B                  │
    │                                     │
    │                                     │
    │                                     │
    │                                     │
    │                                     │
    │                                     │
    │                                     │
    │                                     │
780 └─────────────────────────────────────┘

Seam  Runs              Length
A-B   0,390 to 300,390     300

CUTTING DIAGRAM
The roll is seen pile side up, with the pile running down ↓. Waste is dotted.

    0                                       400
  0 ┌───────────────────────────────────────┐
    │                                       │
    │                                       │
    │                                       │
    │                                       │
    │                                       │
    │                                       │
    │                                       │
    │                                       │
    │                                       │
    │                   A                   │
    │                                       │
    │                                       │
    │                                       │
    │                                       │
    │                                       │
    │                                       │
    │                                       │
    │                                       │
    │                                       │
    │                                       │
510 ├───────────────────────────────────────┤
544 ├───────────────────────────────────────┤
    │                                       │
    │                                       │
    │                                       │
    │                                       │
    │                                       │
    │                   B                   │
    │                                       │
    │                                       │
    │                                       │
    │                                       │
    │                                       │
    │                                       │
854 └───────────────────────────────────────┘

Piece  Cut        Across  Along    Lies from
A      400 x 510  0-400   0-510    0,0 to 500,390
B      400 x 310  0-400   544-854  0,390 to 300,780

ORDER
Order 854 cm of the 400 cm roll.
That's 34.16 m² of carpet for 31.20 m² of floor, with 5 cm to trim round each piece.
The pattern repeats every 78 cm across and 64 cm along, with a half drop, and matches at every seam.

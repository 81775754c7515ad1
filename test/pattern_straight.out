SEAM PLAN
The pile runs down ↓ in every piece. All sizes are in cm.
Seams are dashed, and the areas that they keep out of are shaded.

    0                             390                           780
  0 ┌─────────────────────────────┬─────────────────────────────┐
    │                             ┊                             │
    │                             ┊                             │
    │                             ┊                             │
    │                             ┊                             │
    │                             ┊                             │
    │                             ┊              B              │
    │                             ┊                             │
    │                             ┊                             │
    │                             ┊                             │
    │              A              ┊                             │
    │                             ┊                             │
300 │                             ├─────────────────────────────┘
    │                             │
    │                             │
    │                             │
    │                             │
    │                             │
    │                             │
    │                             │
500 └─────────────────────────────┘

Seam  Runs              Length
A-B   390,0 to 390,300     300

CUTTING DIAGRAM
The roll is seen pile side up, with the pile running down ↓. Waste is dotted.

    0                                       400
  0 ┌───────────────────────────────────────┐
    │                                       │
    │                                       │
    │                                       │
    │                                       │
    │                                       │
    │                                       │
    │                                       │
    │                                       │
    │                                       │
    │                                       │
    │                   A                   │
    │                                       │
    │                                       │
    │                                       │
    │                                       │
    │                                       │
    │                                       │
    │                                       │
    │                                       │
    │                                       │
    │                                       │
510 ├───────────────────────────────────────┤
512 ├───────────────────────────────────────┤
    │                                       │
    │                                       │
    │                                       │
    │                                       │
    │                                       │
    │                   B                   │
    │                                       │
    │                                       │
    │                                       │
    │                                       │
    │                                       │
    │                                       │
822 └───────────────────────────────────────┘

Piece  Cut        Across  Along    Lies from
A      400 x 510  0-400   0-510    0,0 to 390,500
B      400 x 310  0-400   512-822  390,0 to 780,300

ORDER
Order 822 cm of the 400 cm roll.
That's 32.88 m² of carpet for 31.20 m² of floor, with 5 cm to trim round each piece.
The pattern repeats every 39 cm across and 64 cm along, and matches at every seam.

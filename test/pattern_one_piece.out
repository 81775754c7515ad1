SEAM PLAN
The pile runs down ↓ in every piece. All sizes are in cm.
Seams are dashed, and the areas that they keep out of are shaded.

    17                                                      407
 23 ┌───────────────────────────────────────────────────────┐
    │                                                       │
    │                                                       │
    │                                                       │
    │                                                       │
    │                                                       │
    │                                                       │
    │                                                       │
    │                                                       │
    │                                                       │
    │                                                       │
    │                                                       │
    │                                                       │
    │                                                       │
    │                                                       │
    │                                                       │
    │                           A                           │
    │                                                       │
    │                                                       │
    │                                                       │
    │                                                       │
    │                                                       │
    │                                                       │
    │                                                       │
    │                                                       │
    │                                                       │
    │                                                       │
    │                                                       │
    │                                                       │
    │                                                       │
    │                                                       │
    │                                                       │
473 └───────────────────────────────────────────────────────┘

There are no seams.

CUTTING DIAGRAM
The roll is seen pile side up, with the pile running down ↓. Waste is dotted.

    0                                       400
  0 ┌───────────────────────────────────────┐
    │                                       │
    │                                       │
    │                                       │
    │                                       │
    │                                       │
    │                                       │
    │                                       │
    │                                       │
    │                                       │
    │                                       │
    │                   A                   │
    │                                       │
    │                                       │
    │                                       │
    │                                       │
    │                                       │
    │                                       │
    │                                       │
    │                                       │
    │                                       │
    │                                       │
    │                                       │
460 └───────────────────────────────────────┘

Piece  Cut        Across  Along  Lies from
A      400 x 460  0-400   0-460  17,23 to 407,473

ORDER
Order 460 cm of the 400 cm roll.
That's 18.40 m² of carpet for 17.55 m² of floor, with 5 cm to trim round each piece.
The pattern repeats every 40 cm across and 64 cm along, and matches at every seam.

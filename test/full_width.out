SEAM PLAN
The pile runs down ↓ in every piece. All sizes are in cm.
Seams are dashed, and the areas that they keep out of are shaded.

    0                                                       390
  0 ┌───────────────────────────────────────────────────────┐
    │                                                       │
    │                                                       │
    │                                                       │
    │                                                       │
    │                                                       │
    │                                                       │
    │                                                       │
    │                                                       │
    │                                                       │
    │                                                       │
    │                                                       │
    │                                                       │
    │                                                       │
    │                                                       │
    │                                                       │
    │                           A                           │
    │                                                       │
    │                                                       │
    │                                                       │
    │                                                       │
    │                                                       │
    │                                                       │
    │                                                       │
    │                                                       │
    │                                                       │
    │                                                       │
    │                                                       │
    │                                                       │
    │                                                       │
    │                                                       │
    │                                                       │
450 └───────────────────────────────────────────────────────┘

There are no seams.

CUTTING DIAGRAM
The roll is seen pile side up, with the pile running down ↓. Waste is dotted.

    0                                       400
  0 ┌───────────────────────────────────────┐
    │                                       │
    │                                       │
    │                                       │
    │                                       │
    │                                       │
    │                                       │
    │                                       │
    │                                       │
    │                                       │
    │                                       │
    │                   A                   │
    │                                       │
    │                                       │
    │                                       │
    │                                       │
    │                                       │
    │                                       │
    │                                       │
    │                                       │
    │                                       │
    │                                       │
    │                                       │
460 └───────────────────────────────────────┘

Piece  Cut        Across  Along  Lies from
A      400 x 460  0-400   0-460  0,0 to 390,450

ORDER
Order 460 cm of the 400 cm roll.
That's 18.40 m² of carpet for 17.55 m² of floor, with 5 cm to trim round each piece.

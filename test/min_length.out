SEAM PLAN
The pile runs down ↓ in every piece. All sizes are in cm.
Seams are dashed, and the areas that they keep out of are shaded.

    0       60                                               450
  0 ┌───────┬────────────────────────────────────────────────┐
    │       ┊                                                │
    │       ┊                                                │
    │       ┊                                                │
    │       ┊                                                │
    │       ┊                                                │
    │       ┊                                                │
    │       ┊                                                │
    │       ┊                                                │
    │   B   ┊                                                │
    │       ┊                                                │
    │       ┊                                                │
    │       ┊                                                │
    │       ┊                                                │
    │       ┊                                                │
    │       ┊                                                │
    │       ┊                                                │
    │       ┊                                                │
300 ├┄┄┄┄┄┄┄┤                       A                        │
    │       ┊                                                │
    │       ┊                                                │
    │       ┊                                                │
    │       ┊                                                │
    │       ┊                                                │
    │       ┊                                                │
    │       ┊                                                │
    │       ┊                                                │
    │   C   ┊                                                │
    │       ┊                                                │
    │       ┊                                                │
    │       ┊                                                │
    │       ┊                                                │
    │       ┊                                                │
    │       ┊                                                │
    │       ┊                                                │
    │       ┊                                                │
600 └───────┴────────────────────────────────────────────────┘

Seam  Runs              Length
B-C   0,300 to 60,300       60
A-B   60,0 to 60,300       300
A-C   60,300 to 60,600     300

CUTTING DIAGRAM
The roll is seen pile side up, with the pile running down ↓. Waste is dotted.

    0      70     140                       400
  0 ┌───────────────────────────────────────┐
    │                                       │
    │                                       │
    │                                       │
    │                                       │
    │                                       │
    │                                       │
    │                                       │
    │                                       │
    │                                       │
    │                                       │
    │                   A                   │
    │                                       │
    │                                       │
    │                                       │
    │                                       │
    │                                       │
    │                                       │
    │                                       │
    │                                       │
    │                                       │
    │                                       │
    │                                       │
610 ├──────┬──────┬─────────────────────────┤
    │      │      │·························│
    │      │      │·························│
    │      │      │·························│
    │      │      │·························│
    │      │      │·························│
    │  B   │  C   │·························│
    │      │      │·························│
    │      │      │·························│
    │      │      │·························│
    │      │      │·························│
    │      │      │·························│
920 └──────┴──────┴─────────────────────────┘

Piece  Cut        Across  Along    Lies from
A      400 x 610  0-400   0-610    60,0 to 450,600
B      70 x 310   0-70    610-920  0,0 to 60,300
C      70 x 310   70-140  610-920  0,300 to 60,600

ORDER
Order 920 cm of the 400 cm roll.
That's 36.80 m² of carpet for 27.00 m² of floor, with 5 cm to trim round each piece.

SEAM PLAN
The pile runs up ↑ in every piece. All sizes are in cm.
Seams are dashed, and the areas that they keep out of are shaded.

     -500                     -300                    -110          0
-600 ┌────────────────────────────────────────────────┬─────────────┐
     │                                                ┊             │
     │                                                ┊             │
     │                                                ┊             │
     │                                                ┊             │
     │                                                ┊             │
     │                                                ┊      B      │
     │                                                ┊             │
     │                                                ┊             │
     │                                                ┊             │
     │                                                ┊             │
     │                                                ┊             │
-400 │                        ┌───────────────────────┴─────────────┘
     │                        │
     │                        │
     │                        │
     │                        │
     │                        │
     │                        │
     │                        │
     │                        │
     │                        │
     │                        │
     │                        │
     │           A            │
     │                        │
     │                        │
     │                        │
     │                        │
     │                        │
     │                        │
     │                        │
     │                        │
     │                        │
     │                        │
     │                        │
   0 └────────────────────────┘

Seam  Runs                    Length
A-B   -110,-600 to -110,-400     200

CUTTING DIAGRAM
The roll is seen pile side up, with the pile running down ↓. Waste is dotted.

    0           120                         400
  0 ┌───────────┬───────────────────────────┐
    │           │                           │
    │           │                           │
    │           │                           │
    │           │                           │
    │     B     │                           │
    │           │                           │
    │           │                           │
    │           │                           │
    │           │                           │
    │           │                           │
210 ├───────────┘                           │
    │                                       │
    │                                       │
    │                                       │
    │                                       │
    │                                       │
    │                                       │
    │                                       │
    │                                       │
    │                                       │
    │                   A                   │
    │                                       │
    │                                       │
    │                                       │
    │                                       │
    │                                       │
    │                                       │
    │                                       │
    │                                       │
    │                                       │
610 └───────────────────────────────────────┘

Piece  Cut        Across  Along  Lies from
A      400 x 610  0-400   0-610  -500,-600 to -110,0
B      120 x 210  0-120   0-210  -110,-600 to 0,-400
A isn't a full rectangle: its spare carpet goes to B.

ORDER
Order 610 cm of the 400 cm roll.
That's 24.40 m² of carpet for 18.00 m² of floor, with 5 cm to trim round each piece.

SEAM PLAN
The pile runs down ↓ in every piece. All sizes are in cm.
Seams are dashed, and the areas that they keep out of are shaded.

    0                        200                     390           500
  0 ┌────────────────────────────────────────────────┬─────────────┐
    │                                                ┊             │
    │                                                ┊             │
    │                                                ┊             │
    │                                                ┊             │
    │                                                ┊             │
    │                                                ┊      B      │
    │                                                ┊             │
    │                                                ┊             │
    │                                                ┊             │
    │                                                ┊             │
    │                                                ┊             │
200 │                        ┌───────────────────────┴─────────────┘
    │                        │
    │                        │
    │                        │
    │                        │
    │                        │
    │                        │
    │                        │
    │                        │
    │                        │
    │                        │
    │                        │
    │           A            │
    │                        │
    │                        │
    │                        │
    │                        │
    │                        │
    │                        │
    │                        │
    │                        │
    │                        │
    │                        │
    │                        │
600 └────────────────────────┘

Seam  Runs              Length
A-B   390,0 to 390,200     200

CUTTING DIAGRAM
The roll is seen pile side up, with the pile running down ↓. Waste is dotted.

    0                    210         330    400
  0 ┌───────────────────────────────────────┐
    │                                       │
    │                                       │
    │                                       │
    │                                       │
    │                   A                   │
    │                                       │
    │                                       │
    │                                       │
    │                                       │
    │                                       │
210 │                    ┌───────────┐      │
    │                    │           │      │
    │                    │           │      │
    │                    │           │      │
    │                    │           │      │
    │                    │     B     │      │
    │                    │           │      │
    │                    │           │      │
    │                    │           │      │
    │                    │           │      │
    │                    │           │      │
420 │                    └───────────┘      │
    │                                       │
    │                                       │
    │                                       │
    │                                       │
    │                                       │
    │                                       │
    │                                       │
    │                                       │
    │                                       │
610 └───────────────────────────────────────┘

Piece  Cut        Across   Along    Lies from
A      400 x 610  0-400    0-610    0,0 to 390,600
B      120 x 210  210-330  210-420  390,0 to 500,200
A isn't a full rectangle: its spare carpet goes to B.

ORDER
Order 610 cm of the 400 cm roll.
That's 24.40 m² of carpet for 18.00 m² of floor, with 5 cm to trim round each piece.

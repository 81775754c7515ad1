SEAM PLAN
The pile runs down ↓ in every piece. All sizes are in cm.
Seams are dashed, and the areas that they keep out of are shaded.

    0                                    220                330
  0 ┌────────────────────────────────────┐ ┌────────────────┐
    │                                    │ │                │
    │                                    │ │                │
    │                                    │ │                │
    │                                    │ │                │
    │                                    │ │                │
    │                                    │ │                │
    │                                    │ │                │
    │                 A                  │ │                │
    │                                    │ │                │
    │                                    │ │                │
    │                                    │ │                │
    │                                    │ │                │
    │                                    │ │                │
    │                                    │ │                │
    │                                    │ │                │
    │                                    │ │                │
400 └────────────────────────────────────┘ │       B        │
410 ┌────────────────────────────────────┐ │                │
    │                                    │ │                │
    │                                    │ │                │
    │                                    │ │                │
    │                                    │ │                │
    │                                    │ │                │
    │                                    │ │                │
    │                                    │ │                │
    │                 C                  │ │                │
    │                                    │ │                │
    │                                    │ │                │
    │                                    │ │                │
    │                                    │ │                │
    │                                    │ │                │
    │                                    │ │                │
    │                                    │ │                │
    │                                    │ │                │
810 └────────────────────────────────────┘ └────────────────┘

There are no seams.

CUTTING DIAGRAM
The roll is seen pile side up, with the pile running down ↓. Waste is dotted.

    0                      230        340   400
  0 ┌──────────────────────┬──────────┬─────┐
    │                      │          │·····│
    │                      │          │·····│
    │                      │          │·····│
    │                      │          │·····│
    │                      │          │·····│
    │                      │          │·····│
    │                      │          │·····│
    │                      │          │·····│
    │          A           │          │·····│
    │                      │          │·····│
    │                      │          │·····│
    │                      │          │·····│
    │                      │          │·····│
    │                      │          │·····│
    │                      │          │·····│
    │                      │          │·····│
    │                      │          │·····│
410 ├──────────────────────┤    B     │·····│
    │                      │          │·····│
    │                      │          │·····│
    │                      │          │·····│
    │                      │          │·····│
    │                      │          │·····│
    │                      │          │·····│
    │                      │          │·····│
    │                      │          │·····│
    │          C           │          │·····│
    │                      │          │·····│
    │                      │          │·····│
    │                      │          │·····│
    │                      │          │·····│
    │                      │          │·····│
    │                      │          │·····│
    │                      │          │·····│
    │                      │          │·····│
820 └──────────────────────┴──────────┴─────┘

Piece  Cut        Across   Along    Lies from
A      230 x 410  0-230    0-410    0,0 to 220,400
B      110 x 820  230-340  0-820    230,0 to 330,810
C      230 x 410  0-230    410-820  0,410 to 220,810

ORDER
Order 820 cm of the 400 cm roll.
Have the shop send it in one length.
That's 32.80 m² of carpet for 25.70 m² of floor, with 5 cm to trim round each piece.

SEAM PLAN
The pile runs down ↓ in every piece. All sizes are in cm.
Seams are dashed, and the areas that they keep out of are shaded.

    0 20                                    400                 600
  0 ┌─┬──────────────────────────────────────┬──────────────────┐
    │ ┊                                      ┊                  │
    │ ┊                                      ┊                  │
    │ ┊                                      ┊                  │
    │ ┊                                      ┊                  │
100 │ ┊                                     ┌┴─┐                │
    │ ┊                                     │  │                │
130 │ ┊                                     └┬─┘                │
    │ ┊                                      ┊                  │
    │ ┊                                      ┊                  │
    │C┊                                      ┊                  │
    │ ┊                                      ┊                  │
    │ ┊                                      ┊                  │
    │ ┊                  A                   ┊        B         │
    │ ┊                                      ┊                  │
    │ ┊                                      ┊                  │
    │ ┊                                      ┊                  │
    │ ┊                                      ┊                  │
    │ ┊                                      ┊                  │
    │ ┊                                      ┊                  │
390 └─┴──────────────────────────────────────┴──────────────────┘

Seam  Runs                Length
A-C   20,0 to 20,390         390
A-B   410,0 to 410,100       100
A-B   410,130 to 410,390     260

CUTTING DIAGRAM
The roll is seen pile side up, with the pile running down ↓. Waste is dotted.

    0                   200                 400
  0 ┌───────────────────────────────────────┐
    │                                       │
    │                                       │
    │                                       │
    │                                       │
    │                                       │
    │                                       │
    │                                       │
    │                   A                   │
    │                                       │
    │                                       │
    │                                       │
    │                                       │
    │                                       │
    │                                       │
    │                                       │
    │                                       │
400 ├───────────────────┬──┬────────────────┤
    │                   │  │················│
    │                   │  │················│
    │                   │  │················│
    │                   │  │················│
    │                   │  │················│
    │                   │  │················│
    │                   │  │················│
    │         B         │C │················│
    │                   │  │················│
    │                   │  │················│
    │                   │  │················│
    │                   │  │················│
    │                   │  │················│
    │                   │  │················│
    │                   │  │················│
    │                   │  │················│
800 └───────────────────┴──┴────────────────┘

Piece  Cut        Across   Along    Lies from
A      400 x 400  0-400    0-400    20,0 to 410,390
B      200 x 400  0-200    400-800  410,0 to 600,390
C      30 x 400   200-230  400-800  0,0 to 20,390

ORDER
Order 800 cm of the 400 cm roll.
That's 32.00 m² of carpet for 23.31 m² of floor, with 5 cm to trim round each piece.

SEAM PLAN
The pile runs down ↓ in every piece. All sizes are in cm.
Seams are dashed, and the areas that they keep out of are shaded.

    0                          190             300        380
  0 ┌──────────────────────────────────────────────────────┐
    │                                                      │
    │                                                      │
    │                                                      │
    │                                                      │
    │                                                      │
    │                          B                           │
    │                                                      │
    │                                                      │
    │                                                      │
    │                                                      │
    │                                                      │
300 │                          ┌───────────────┐░░░░░░░░░░┌┘
    │                          │               │░░░░░░░░░░│
312 │                          │ ┌─────────────┘░░░░░░░░░░└┐
    │                          │ │                         │
    │                          │ │                         │
    │                          │ │                         │
    │                          │ │                         │
    │                          │ │                         │
450 ├┄┄┄┄┄┄┄┄┄┄┄┄┄┄┄┄┄┄┄┄┄┄┄┄┄┄┤ ├┄┄┄┄┄┄┄┄┄┄┄┄┄┄┄┄┄┄┄┄┄┄┄┄┄┤
    │                          │ │                         │
    │                          │ │                         │
    │                          │ │                         │
    │                          │ │                         │
    │                          │ │                         │
    │                          │ │                         │
    │            A             │ │                         │
    │                          │ │                         │
    │                          │ │                         │
    │                          │ │                         │
    │                          │ │                         │
    │                          │ │                         │
    │                          │ │                         │
800 │                          └─┘                         │
    │                          ░░░                         │
    │                          ░░░                         │
880 │                          ┌─┐                         │
900 └──────────────────────────┘ └─────────────────────────┘

Seam  Runs                Length
A-B   0,450 to 190,450       190
A-B   202,450 to 390,450     188

CUTTING DIAGRAM
The roll is seen pile side up, with the pile running down ↓. Waste is dotted.

    0                                       400
  0 ┌───────────────────────────────────────┐
    │                                       │
    │                                       │
    │                                       │
    │                                       │
    │                                       │
    │                                       │
    │                                       │
    │                                       │
    │                   A                   │
    │                                       │
    │                                       │
    │                                       │
    │                                       │
    │                                       │
    │                                       │
    │                                       │
    │                                       │
460 ├───────────────────────────────────────┤
    │                                       │
    │                                       │
    │                                       │
    │                                       │
    │                                       │
    │                                       │
    │                                       │
    │                                       │
    │                   B                   │
    │                                       │
    │                                       │
    │                                       │
    │                                       │
    │                                       │
    │                                       │
    │                                       │
    │                                       │
920 └───────────────────────────────────────┘

Piece  Cut        Across  Along    Lies from
A      400 x 460  0-400   0-460    0,450 to 390,900
B      400 x 460  0-400   460-920  0,0 to 390,450

ORDER
Order 920 cm of the 400 cm roll.
That's 36.80 m² of carpet for 34.35 m² of floor, with 5 cm to trim round each piece.

SEAM PLAN
The pile runs down ↓ in every piece. All sizes are in cm.
Seams are dashed, and the areas that they keep out of are shaded.

    0 20      100               279  320    390                  600
  0 ┌───────────────────────────────────────┬────────────────────┐
    │                                       ┊                    │
    │                                       ┊                    │
 50 │░░░░░░░░░░░░░░░░░░░░░░░░░░░░░░░░░      ┊                    │
    │░░░░░░░░░░░░░░░░░░░░░░░░░░░░░░░░░      ┊                    │
    │░░░░░░░░░░░░░░░░░░░░░░░░░░░░░░░░░      ┊                    │
    │░░░░░░░░░░░░░░░░░░░░░░░░░░░░░░░░░      ┊                    │
    │░░░░░░░░░░░░░░░░░░░░░░░░░░░░░░░░░      ┊                    │
150 │░░░░░░░░░░░░░░░░░░░A░░░░░░░░░░░░░      ┊         C          │
    │                                       ┊                    │
    │                                       ┊                    │
    │                                       ┊                    │
    │                                       ┊                    │
    │                                       ┊                    │
    │                                       ┊                    │
    │                                       ┊                    │
300 └─┐░░░░░░░┌─────────────────────────────┴────────────────────┘
      │░░░░░░░│
310 ┌─┘░░░░░░░└─────────────────┬────────────────────────────────┐
    │                           ┊                                │
    │                           ┊                                │
    │                           ┊                                │
    │                           ┊                                │
400 │                           ┊░░░░░░░░░░░░░░░░░░░░░░░░░░░░░░░░│
    │                           ┊░░░░░░░░░░░░░░░░░░░░░░░░░░░░░░░░│
    │                           ┊░░░░░░░░░░░░░░░B░░░░░░░░░░░░░░░░│
    │                           ┊░░░░░░░░░░░░░░░░░░░░░░░░░░░░░░░░│
    │                           ┊░░░░░░░░░░░░░░░░░░░░░░░░░░░░░░░░│
500 │                           ┊░░░░░░░░░░░░░░░░░░░░░░░░░░░░░░░░│
    │                           ┊                                │
    │                           ┊                                │
    │                           ┊                                │
    │                           ┊                                │
600 └───────────────────────────┴────────────────────────────────┘

Seam  Runs                Length
A-B   279,310 to 279,600     290
A-C   390,0 to 390,300       300

CUTTING DIAGRAM
The roll is seen pile side up, with the pile running down ↓. Waste is dotted.

     0                     220        331    400
   0 ┌───────────────────────────────────────┐
     │                                       │
     │                                       │
     │                                       │
     │                                       │
     │                                       │
     │                                       │
     │                                       │
     │                                       │
     │                   A                   │
     │                                       │
     │                                       │
     │                                       │
     │                                       │
     │                                       │
     │                                       │
     │                                       │
     │                                       │
 610 ├────────────────────────────────┬──────┤
     │                                │······│
     │                                │······│
     │                                │······│
     │               B                │······│
     │                                │······│
     │                                │······│
     │                                │······│
     │                                │······│
 910 ├─────────────────────┬──────────┘······│
     │                     │·················│
     │                     │·················│
     │                     │·················│
     │          C          │·················│
     │                     │·················│
     │                     │·················│
     │                     │·················│
     │                     │·················│
1220 └─────────────────────┴─────────────────┘

Piece  Cut        Across  Along     Lies from
A      400 x 610  0-400   0-610     0,0 to 390,600
B      331 x 300  0-331   610-910   279,310 to 600,600
C      220 x 310  0-220   910-1220  390,0 to 600,300

ORDER
Order 1220 cm of the 400 cm roll.
That's 48.80 m² of carpet for 35.48 m² of floor, with 5 cm to trim round each piece.

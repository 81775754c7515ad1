# An L-shaped lounge, in carpet with a pattern.
roll 400
trim 5
pile down
pattern 39 64

room lounge 0,0 780,0 780,300 390,300 390,500 0,500

# A lounge and a bedroom, off one hall. All sizes are in centimeters.
roll 400
trim 5

room lounge   0,0 520,0 520,430 0,430
room bedroom  530,0 880,0 880,280 760,280 760,430 530,430
room hall     0,440 760,550

doorway lounge-door   350,430 430,440
doorway bedroom-door  560,430 640,440
forbid  hearth        150,0 300,90

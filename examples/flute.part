# A page holds two lines, and the player needs three seconds to turn it.
page 170 x 50
line-height 25
stretch 25%
squeeze 10%
turn 3

beats 4
tempo 60
measure 80 play 4
measure 84 play 4
measure 90 play 4
measure 85 play 1 rest 3
measure 75 rest 1 play 3
measure 60 play 4

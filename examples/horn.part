# A horn part on a small page, so that it needs a turn.
page 170 x 75
line-height 25
stretch 25%
squeeze 10%
turn 4

tempo 120
beats 1
number 0  # a pickup
measure 20 play 1
beats 4
measure 36 play 4
measure 42 play 4
measure 38 play 4
measure 28 play 3 rest 1
measure 44 play 4
measure 40 play 4
measure 36 play 3 rest 2/3 play 1/3
measure 42 play 4
measure 46 play 4
measure 40 play 4
measure 44 play 4
measure 34 play 1 rest 1 tempo 60 rest 2  # the orchestra slows down
measure 30 rest 1.5 play 2.5
measure 48 play 4
measure 44 play 4
measure 38 play 4
multirest 32 measures 8
tempo 132
measure 52 play 4
measure 48 play 4
measure 50 play 4
measure 42 play 4
measure 40 play 4
measure 36 play 4
measure 46 play 4
measure 44 play 4
measure 30 play 2 rest 2
measure 26 play 1 rest 3

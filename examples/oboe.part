# Three short movements. The only time to turn is between the first two.
page 170 x 100
line-height 25
stretch 25%
squeeze 10%
turn 4

movement I. Allegro
beats 4
tempo 120
measure 80 play 4
measure 84 play 4
measure 50 play 3 rest 1

movement II. Scène aux champs
pause 10
tempo 60
measure 70 play 4
measure 60 play 4

movement III. Finale  # attacca, so there's no pause
tempo 144
multirest 40 measures 8
measure 75 play 4

#!/bin/sh
# Refuses parts far longer than any real one, whose causes are far from the passage.
set -eu

settings='line-height 20\nstretch 10%\nsqueeze 10%\nturn 3\nbeats 4\ntempo 60'

expect_last_line() {
  code=0
  "$PROGRAM" part 2> err || code=$?
  [ "$code" = 1 ]
  grep -q "nowhere to turn in measures $1 " err
  [ "$(tail -n 1 err)" = "  $2" ]
}

# A first line that takes the second measure has time to turn, and so has every line after it. But
# each then takes a measure from the next, and the last 85 mm are left alone.
awk -v settings="$settings" 'BEGIN {
  print "page 100 x 20\n" settings "\nmeasure 95 play 4"
  for (i = 0; i < 50000; i++) print "measure 10 play 1 rest 3\nmeasure 85 play 4"
  print "measure 100 play 4"
}' > part
expect_last_line 1-2 \
  "There's time to turn after measure 99998, but the music after it can't be broken into lines."

# Only the first of the marked movements has no pause.
awk -v settings="$settings" 'BEGIN {
  print "page 100 x 240\n" settings
  for (n = 1; n <= 20000; n++) {
    print "movement No. #" n "\nnew-page\nnumber", 5 * n - 4
    if (n > 2) print "pause 3"
    for (i = 0; i < 5; i++) print "measure 100 play 4"
  }
}' > part
expect_last_line 1-6 'Without "new-page", there would be a layout.'
grep -q '^  Movement: No. #2$' err
grep -q '"new-page" ends the page after measure 5\.$' err

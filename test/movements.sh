#!/bin/sh
# Plans a part with thousands of movements, without new pages and with them, and then one with the
# tallest titles that there can be.
set -eu

# Movement n has 1 + n % 40 measures and no rests. Only the even ones come after a pause.
write_part() {
  printf '%b\nstretch 40%%\nsqueeze 15%%\nturn 3\nbeats 4\ntempo 60\n' "$1"
  awk -v movements="$2" 'BEGIN {
    for (n = 1; n <= movements; n++) {
      print "movement No.", n
      if (n % 2 == 0) print "pause 3"
      for (i = 0; i <= n % 40; i++) print "measure", 18 + (n + i) * 7919 % 28, "play 4"
    }
  }'
}

# Each movement has all of its measures below its title, each page counts its titles' lines and has
# room for them, and every turn is in a pause.
check_plan() {
  awk -v movements="$1" -v title_lines="$2" '
    is_below_title && $1 !~ /^measure/ { bad = 1 }
    { is_below_title = $1 == "MOVEMENT" }
    $1 == "Page" { shown = $4; room = $6; used = 0 }
    $1 == "MOVEMENT" {
      if ($3 != n + 1 || (n > 0 && last != 1 + n % 40)) bad = 1
      n = $3; last = 0; used += title_lines
    }
    $1 ~ /^measure/ {
      count = split($2, ends, "-")
      if (ends[1] != last + 1 || $2 ~ /,/) bad = 1
      last = ends[count]; used++
    }
    $1 == "TURN" && (n % 2 == 0 || last != 1 + n % 40 || $9 != 3 || NF != 10) { bad = 1 }
    NF == 0 && (used != shown || used > room) { bad = 1 }
    END { exit bad || n != movements || last != 1 + n % 40 }
  ' plan
}

write_part 'page 180 x 260\nline-height 21\ntitle-lines 2' 5000 > part
"$PROGRAM" part > plan
check_plan 5000 2

# Every third movement is marked, so half of those have no pause to turn in.
awk '{ print } $1 == "movement" && $3 % 3 == 0 { print "new-page" }' part > marked
"$PROGRAM" marked > plan
check_plan 5000 2
awk '
  $1 == "MOVEMENT" && $3 % 3 == 0 && above != "Page" { bad = 1 }
  { above = $1 }
  END { exit bad }
' plan

write_part 'page 180 x 999999\nline-height 0.001\ntitle-lines 999999' 20 > tall
"$PROGRAM" tall > plan
check_plan 20 999999

# Without pauses, the first page holds four movements, and the passage ends in the fifth.
code=0
grep -v pause part | "$PROGRAM" - 2> err || code=$?
[ "$code" = 1 ]
[ "$(grep Movement err)" = "$(printf '  Movement: No. %s\n' 1 2 3 4 5)" ]

#!/bin/sh
# Plans a part far longer than any real one, and then one whose last passage has no rest.
set -eu

awk 'BEGIN {
  print "page 180 x 260\nline-height 21\nstretch 40%\nsqueeze 15%\nturn 3\nbeats 4"
  for (i = 0; i < 100000; i++) {
    print "measure", 18 + i * 7919 % 28, "tempo", 60 + i % 97, (i % 40 > 35 ? "rest 4" : "play 4")
  }
}' > part

# The lines follow on from each other to the last measure, and no turn is hurried.
check_plan() {
  "$PROGRAM" "$1" > plan
  awk -v counted="$2" '
    function seconds(from, to,    total, i) {
      for (i = from; i < to; i++) total += 240 / (60 + i % 97)
      return total
    }
    function rounds_down_to(exact, shown) {
      return shown <= exact + 1e-9 && shown > exact - 0.001 - 1e-9
    }
    $1 == "measures" || $1 == "measure" {
      count = split($2, ends, "-")
      if (ends[1] != last + 1) bad = 1
      last = ends[count]
    }
    $1 == "TURN" {
      turns++
      if ($4 + 0 != last || $9 < 3) bad = 1

      # Time the rest from the recipe above: the last four of every forty measures are silent.
      if (last % 40 != 0 && last % 40 < 36) bad = 1
      first = int((last - 1) / 40) * 40 + 36
      if (!rounds_down_to(seconds(first, counted == "before" ? last : first + 4), $9)) bad = 1

      # There is a remark just where too little of that comes before the turn.
      before = seconds(first, last)
      if (($11 == "(only") != (before < 3 - 1e-9)) bad = 1
      if ($11 == "(only") {
        remarks++
        if (!rounds_down_to(before, $12)) bad = 1
      }
    }
    END {
      if (counted == "both" && (remarks == 0 || remarks == turns)) bad = 1
      exit bad || last != 100000 || turns < 500
    }
  ' plan
}

check_plan part both
{ cat part; echo "count-rest before"; } > strict
check_plan strict before

awk 'BEGIN { for (i = 0; i < 400; i++) print "measure 30 play 4" }' >> part
code=0
"$PROGRAM" part 2> err || code=$?
[ "$code" = 1 ]
grep -q "nowhere to turn in measures 100001-" err

#!/bin/sh
# Builds the library for C, and runs its C callers. It runs in the package's folder.
set -eu

stet build --lib c drill.stet -o dist/c

compile() {
  cc -O2 -Wall -Wextra -Werror -iquote dist/c "$1" dist/c/libdrill.a -pthread \
    -o "dist/$(basename "$1" .c)"
}

compile hosts/c/test.c
dist/test >dist/test.txt
while read -r line; do grep -Fx "$line" dist/test.txt; done <<'END'
02:10  CALL     relieve team 1 (someone is left behind): send team 2, go hall
00:00  CALL     take over at cellar: nobody can go yet, go hall > stairs > cellar
00:01  REFUSED  a job opens at place 4, for stays of at least 00:00: it's outside, its stay is 0, or a job is open there already
00:02  REFUSED  team 1 is put on the job at place 3: the team is called out, is relief, or has a job already
00:03  REFUSED  the job closes at place 4294967295: no job is open there
05:01  REFUSED  tally 11 reads 260 bar: it isn't lower than the last
05:02  REFUSED  tally 11's reading at 05:00 is corrected to 300 bar: it isn't lower than the pressure before that reading
05:03  REFUSED  tally 12's reading at 05:00 is corrected to 261 bar: they're waiting, or have no reading since going in
05:03  REFUSED  tally 11's reading at 05:01 is corrected to 260 bar: that isn't the time of their latest accepted reading
05:04           tally 11's reading at 05:00 is corrected to 261 bar
05:04  time     team 1 turns back at 27:16, for tally 11
END

compile hosts/c/simulator.c
dist/simulator >dist/debrief.txt
diff hosts/c/debrief.txt dist/debrief.txt

# README.md's example has to print what README.md says.
block() { sed -n "/^\`\`\`$1\$/,/^\`\`\`\$/p" README.md | sed '/^```/d'; }
block c >dist/example.c
compile dist/example.c
dist/example >dist/example.txt
block text | diff - dist/example.txt

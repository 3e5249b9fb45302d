#!/bin/sh
# Builds the library for C, and runs its C callers. It runs in the package's folder.
set -eu

stet build --lib c drill.stet -o dist/c

compile() {
  cc -O2 -Wall -Wextra -Werror -iquote dist/c "hosts/c/$1.c" dist/c/libdrill.a -pthread -o "dist/$1"
}

compile test
dist/test >dist/test.txt
grep -Fx '02:10  CALL     relieve team 1 (someone is left behind): send team 2, go hall' dist/test.txt

compile simulator
dist/simulator >dist/debrief.txt
diff hosts/c/debrief.txt dist/debrief.txt

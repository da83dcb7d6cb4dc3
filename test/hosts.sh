#!/bin/sh
# Builds the library for C, and runs README.md's study, the demo and the C tests. It runs in the
# package's folder.
set -eu

stet build --lib c branchline.stet -o dist/c

compile() {
  cc -O2 -Wall -Wextra -Werror -iquote dist/c "$1" \
    dist/c/branchline_rt.c dist/c/libbranchline.a -pthread -o "dist/$(basename "$1" .c)"
}

compile hosts/c/tests/test_interface.c
dist/test_interface

# Prints README.md's block of code in that language.
readme_block() {
  awk -v fence="\`\`\`$1" '/^```/ { is_inside = ($0 == fence); next } is_inside' README.md
}

readme_block c > dist/study.c
compile dist/study.c
dist/study > dist/study.txt
readme_block text | diff - dist/study.txt

# The outage begins at 30s, and the third probe to fail times out 1.2s later. The run of ten good
# probes has to start again after the second outage, which ends at 75s.
compile hosts/c/fallback.c
dist/fallback > dist/fallback.txt
grep -qx 'At 31.20s traffic moved to the standby link.' dist/fallback.txt
grep -qx 'At 79.52s traffic moved to the main link.' dist/fallback.txt
grep -q '^60 of 60 teller requests finished' dist/fallback.txt
grep -qx '   0      1    1.20s    1.20s  completed at 120.00s' dist/fallback.txt
grep -qx '4 of 4 calls survived: 0 blocked, 0 cut, 0 hung up.' dist/fallback.txt

# Six calls on an allowance for five each lose about a sixth of the first 30s, thanks to their
# jitter, and then 1.2s to the outage. The standby link's budget cuts one, and the rest are clear.
dist/fallback 1000 6 > dist/crowded.txt
test "$(grep -cE '^   [0-5] .* (5\.[5-9]|6\.[0-7])[0-9]s  (completed|cut) ' dist/crowded.txt)" = 6
grep -q '^   5 .*  cut at 31.20s$' dist/crowded.txt
grep -qx '5 of 6 calls survived: 0 blocked, 1 cut, 0 hung up.' dist/crowded.txt

# The main link has no budget, so twelve calls break up until most of the callers hang up.
dist/fallback 1000 12 > dist/overloaded.txt
grep -qx '4 of 12 calls survived: 0 blocked, 0 cut, 8 hung up.' dist/overloaded.txt

compile hosts/c/tests/test_busy_day.c
dist/test_busy_day

compile hosts/c/tests/test_many_calls.c
dist/test_many_calls

compile hosts/c/tests/test_reading_speed.c
dist/test_reading_speed

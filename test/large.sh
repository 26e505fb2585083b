#!/bin/sh
# Runs the built program on far larger networks than anyone would type.
set -e

settings() { printf 'column: 50 m\nrow: 10 m\nfrequency: 5.8 GHz\n'; }

# One view of 100 masts over 2,000 columns, with a hill after every second mast.
{
  settings
  awk 'BEGIN {
    for (i = 0; i < 100; i++) printf "%-20s", "M" i " 15m"; print ""
    for (i = 0; i < 50; i++) printf "%s", "|                   |          /\\       "; print ""
    for (i = 0; i < 50; i++) printf "%s", "______________________________/  \\______"; print ""
    for (i = 0; i < 100; i++) printf "%-20s", "500m"; print ""
  }'
} > wide
"$PROGRAM" wide > out
test "$(grep -c ': clear$' out)" = 50
test "$(grep -c ': no chain$' out)" = 4900

# 1,000 views in a row, each of which shares a mast with the next.
{
  settings
  awk 'BEGIN { for (i = 0; i < 1000; i++) printf "view: %d\n%-10sM%d 15m\n|_________|\n", i, "M" i " 15m", i + 1 }'
} > long
"$PROGRAM" long --from M1000 --to M0 > out
tail -n 1 out | grep -q '^  M1000 to M0: M1000 > M999 > .* > M1 > M0 (1,000 hops)$'

# One wood of 100,000 columns with a label at its west end, over 10,000 ground labels. The last of
# those is a mistake.
{
  settings | sed 's/50 m/5 m/'
  awk 'BEGIN {
    printf "40m"; for (i = 3; i < 100000; i++) printf "*"; print ""
    for (i = 0; i < 100000; i++) printf "*"; print ""
    for (i = 0; i < 100000; i++) printf "_"; print ""
    for (i = 1; i < 10000; i++) printf "%-10s", "500m"; print "511m"
  }'
} > wood
"$PROGRAM" wood --ground > out
test "$(grep -c 'tree 540 m$' out)" = 99981
grep -q '^Warning: 500 m in column 1 and 511 m in column 99991 ' out

# Plans for 40 masts over 520 columns, with a wood after each. They're all alike, so many plans tie.
{
  settings | sed 's/50 m/10 m/'
  awk 'BEGIN {
    for (i = 0; i < 40; i++) printf "%-8s25m  ", "M" i " 5m"; print ""
    for (i = 0; i < 40; i++) printf "|       **   "; print ""
    for (i = 0; i < 40; i++) printf "_____________"; print "\n400m"
  }'
} > woods
timeout 20 "$PROGRAM" woods --plan 50m > out
test "$(grep -c ' m in all$' out)" = 780
"$PROGRAM" woods --plan 300m > out
test "$(grep -c ' m in all$' out)" = 780

# The 1,000 views again, with every mast too short.
sed 's/15m/9m /g' long > short
"$PROGRAM" short --plan 300m --to M1000 > out
grep -q '^  M0 to M1000: M0 > M1 > .* > M1000 (1,000 hops), +[0-9]* m in all$' out

# One building of 100,000 columns with a label at its west end, under a wood that's set lower.
{
  settings | sed 's/50 m/5 m/'
  echo 'trees: 5 m'
  awk 'BEGIN {
    printf "40m"; for (i = 3; i < 100000; i++) printf "*"; print ""
    for (i = 0; i < 100000; i++) printf "#"; print ""
    for (i = 0; i < 100000; i++) printf "_"; print "\n500m"
  }'
} > overgrown
timeout 20 "$PROGRAM" overgrown --ground > out
test "$(grep -c 'roof 540 m$' out)" = 100000

# A wood of 100,000 columns with a label at its west end, and a wooded break in every ten.
{
  settings | sed 's/50 m/5 m/'
  awk 'BEGIN {
    print "40m"
    for (i = 0; i < 10000; i++) printf "***     **"; print ""
    for (i = 0; i < 10000; i++) printf "___~50m~__"; print "\n500m"
  }'
} > broken
timeout 20 "$PROGRAM" broken --ground > out
test "$(grep -c 'tree 540 m$' out)" = 100000

# 100 masts of very different heights over 1,000 km, in the widest band. The lines climb as steeply
# as the band's edge, so the deepest millimetre takes the longest to find.
{
  printf 'column: 500 m\nrow: 10 m\nfrequency: 1 MHz\nclearance: 100%%\n'
  awk 'BEGIN {
    for (i = 0; i < 100; i++) printf "%-20s", "M" i " " (5 + i * 7919 % 30000) "m"; print ""
    for (i = 0; i < 100; i++) printf "|              **   "; print ""
    for (i = 0; i < 2000; i++) printf "_"; print "\n500m"
  }'
} > steep
timeout 60 "$PROGRAM" steep > out
test "$(grep -c '^  M[0-9]* - M[0-9]*, ' out)" = 4950

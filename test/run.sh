#!/bin/sh
# Runs the built program, $PROGRAM, in an empty folder.
set -eu

fail() { echo "$1"; exit 1; }

layout='-t 1500,1200 -t 3300,1300 -t 2400,2400 --range 2400 --bearing-error 2'

# README's example gives this same file on every run and every machine.
for name in first second; do
  "$PROGRAM" $layout --grid 200x150 --seed 7 -o $name.ppm > $name.txt
  [ "$(cksum < $name.ppm)" = '352611338 1440015' ] || fail "$name.ppm isn't the recorded map"
done
cmp first.txt second.txt

# At one pixel to a cell, the legend's count for each shade is that of its pixels in the file.
"$PROGRAM" $layout --grid 200x150 --zoom 1 -o small.ppm > legend
tail -c 90000 small.ppm | od -An -v -tx1 | tr -d ' \n' | fold -w 6 > pixels
grep -E '^#.* (up to|over) ' legend | tr -d '#,' | awk '{ print $1, $(NF - 1) }' > counts
[ "$(wc -l < counts)" -eq 9 ] || fail "the legend doesn't have nine shades"
while read -r colour count; do
  [ "$(grep -c "$colour" pixels)" -eq "$count" ] || fail "the legend miscounts #$colour"
done < counts

# A large map, and the longest sides, have exactly the bytes that their headers promise.
check_size() {
  "$PROGRAM" $layout --grid "$1x$2" --cell-size 2.5 --zoom "$3" -o large.ppm > legend
  width=$(($1 * $3))
  height=$(($2 * $3))
  printf 'P6\n%s %s\n255\n' $width $height > header
  head -n 3 large.ppm | cmp - header
  [ "$(wc -c < large.ppm)" -eq $(($(wc -c < header) + 3 * width * height)) ] || fail "wrong size: $*"
}
check_size 2000 1500 2
check_size 1000000 1 1
check_size 1 1000000 1
check_size 2 1 1000

# A map that's exactly at the limits on cells and on pixels is made. Its 1.2 GB aren't kept.
"$PROGRAM" $layout --grid 5000x5000 --cell-size 1 --zoom 4 --target 75 \
  --area '0,0 5000,0 5000,5000 0,5000' --show-area -o /dev/null > legend
grep -q '^Study area  *25,000,000 of 25,000,000 cells' legend || fail "the largest map is wrong"

# An edge from 1e9 m away runs the length of the longest sides, between two rows or columns of
# pixels. Each cell is 2 by 2, so it would be hidden, and keeps one pixel of its four.
check_line() {
  "$PROGRAM" $layout --grid "$1" --zoom 2 --target 75 --area "$2" --show-area -o line.ppm > legend
  teal=$(tail -c 12000000 line.ppm | od -An -v -tx1 | tr -d ' \n' | fold -w 6 | grep -c 00a8a0)
  [ "$teal" -eq 3000000 ] || fail "the line on $1 has $teal pixels"
}
check_line 1000000x1 '-1e9,12.5 1e9,12.5 0,1e9'
check_line 1x1000000 '12.5,-1e9 12.5,1e9 1e9,0'

# The most choices there can be, with every mast in reach of every cell, take under a minute. The
# map and the report are those of the best choice's sites, given as towers.
candidates=$(
  for i in $(seq 20); do echo --candidate $((i * 1777 % 5000)),$((i * i * 613 % 3750)); done
)
valley='-t 2500,1900 --range 9000 --bearing-error 2 --grid 200x150 --seed 7'
started=$(date +%s)
"$PROGRAM" $valley --target 40 $candidates --choose 10 -o chosen.ppm > chosen.txt
[ $(($(date +%s) - started)) -lt 60 ] || fail "choosing 10 of 20 took a minute or more"
set -- $(tail -n 5 chosen.txt | head -n 1)
[ "$1" = 1 ] && [ $# -eq 13 ] || fail "the first of five ranks doesn't have ten sites"
grep -q "^On target  *$2 of " chosen.txt || fail "the first rank's count on target is wrong"
grep -q "^Usable in it  *$3 of " chosen.txt || fail "the first rank's usable count is wrong"
shift 3
"$PROGRAM" $(printf -- '-t %s ' "$@") $valley -o given.ppm > given.txt
cmp chosen.ppm given.ppm
head -n "$(wc -l < given.txt)" chosen.txt | cmp - given.txt

# A file that can't be made is noticed at once, although the work would take minutes.
long_run="-t 2500,1900 --range 9000 --bearing-error 2 --grid 1000x750 --cell-size 5 --target 40
  $candidates --choose 10"
mkdir maps maps/folder
mkfifo maps/pipe
echo 'an earlier map' > maps/old.ppm
check_maps_untouched() {
  [ "$(ls -A maps maps/folder | xargs)" = 'maps: folder old.ppm pipe maps/folder:' ] \
    && [ "$(cat maps/old.ppm)" = 'an earlier map' ] || fail "$1 changed the files"
}
check_unsaved() {
  status=0
  timeout 10 "$PROGRAM" $long_run -o "$1" > out 2> err || status=$?
  [ $status -eq 1 ] && [ ! -s out ] || fail "saving to $1 exited with $status"
  grep -qF "fixmap: \"$1\": $2" err || fail "saving to $1 said $(cat err)"
  check_maps_untouched "saving to $1"
}
check_unsaved maps/missing/map.ppm 'no such file or folder'
check_unsaved maps/old.ppm/map.ppm "it isn't a folder"
check_unsaved maps/folder "it's a folder"
check_unsaved maps/pipe "it's a pipe"

# A run that's stopped as it works leaves nothing behind.
for signal in INT TERM KILL; do
  for name in old new; do
    if timeout -s $signal -k 5 0.5 "$PROGRAM" $long_run -o maps/$name.ppm > out 2> err; then
      fail "the long run ended before SIG$signal"
    fi
    check_maps_untouched "SIG$signal"
  done
done

# The picture can't share standard output with the legend.
if "$PROGRAM" $layout --grid 2x2 -o /dev/stdout > mixed 2> err; then fail "it wrote to stdout"; fi
[ ! -s mixed ] || fail "it printed part of a map"

# A legend that can't be written is an error, although the map is whole by then.
if [ -c /dev/full ]; then
  status=0
  "$PROGRAM" $layout --grid 200x150 --seed 7 -o kept.ppm > /dev/full 2> err || status=$?
  [ $status -eq 1 ] || fail "a lost legend exited with $status"
  grep -q 'the legend was lost' err || fail "a lost legend wasn't reported"
  cmp kept.ppm first.ppm
fi

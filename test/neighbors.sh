#!/bin/sh
# Tries burned and clean reels on a real disk, with links, pipes and other people's files.
set -eu

archive=$(dirname "$0")/archive
printf '1 tempo 120\n1 flash\n' > cues
cp "$archive/mono.y4m" raw.y4m
"$PROGRAM" burn cues raw.y4m -o take

is_refused() {
  status=0
  message=$("$PROGRAM" burn "${2:-cues}" "$1" -o out 2>&1) || status=$?
  test "$status" = 1 && test "${message#*redraw}" != "$message" && ! test -e out ||
    { echo "$1 wasn't refused as burned: exit $status $message" && exit 1; }
}

burns_as_usual() {
  "$PROGRAM" burn cues "$1" -o out
  cmp out/reel.y4m take/reel.y4m
  rm -r out
}

# A burned reel is refused by any name that leads to it, and wherever it is.
is_refused "$archive/mono/reel.y4m"
(cd take && is_refused reel.y4m ../cues)
ln -s take latest && is_refused latest/reel.y4m
ln -s take/reel.y4m latest.y4m && is_refused latest.y4m
latin=$(printf 'caf\351') && cp -r take "$latin"
ln -s "$latin/reel.y4m" latin.y4m && is_refused latin.y4m
mkdir split && cp take/covered split && cp take/reel.y4m away.y4m
ln -s ../away.y4m split/reel.y4m && is_refused split/reel.y4m
mkdir apart && cp take/reel.y4m apart && ln -s ../take/covered apart/covered && is_refused apart/reel.y4m

# A clean one burns, whatever is beside it.
cp raw.y4m take/raw.y4m && burns_as_usual take/raw.y4m
ln -s take/raw.y4m linked.y4m && burns_as_usual linked.y4m
cp raw.y4m "$latin/raw.y4m" && ln -s "$latin/raw.y4m" raw_latin.y4m && burns_as_usual raw_latin.y4m
cat raw.y4m | burns_as_usual /dev/stdin
mkdir clean && cp raw.y4m clean/reel.y4m
for make in 'touch' 'cp cues' 'mkdir' 'mkfifo' 'ln -s nowhere'; do
  $make clean/covered
  burns_as_usual clean/reel.y4m
  rm -r clean/covered
done

# No command follows a link out of a burned folder, from either of its files. The copy's name begins
# as the folder's does, which doesn't put it inside.
is_denied() {
  status=0
  message=$("$PROGRAM" "$@" 2>&1) || status=$?
  test "$status" = 2 && test "$message" = "streamers: leaky/$file: access is denied" && ! test -e out ||
    { echo "$* wasn't denied leaky/$file: exit $status $message" && exit 1; }
}

cp -r take leaky_copy
for file in reel.y4m covered; do
  for target in "../leaky_copy/$file" "$PWD/leaky_copy/$file"; do
    cp -r take leaky && ln -sf "$target" "leaky/$file"
    is_denied remove leaky -o out
    is_denied remove leaky -o -
    is_denied remove leaky -o out --salvage
    is_denied remove leaky -o - --salvage
    is_denied redraw cues leaky -o out
    rm -r leaky
  done
done

# A link to the folder is followed, and so is one that stays inside it.
cp -r take tidy && mkdir tidy/store
for file in reel.y4m covered; do
  mv "tidy/$file" tidy/store && ln -s "store/$file" "tidy/$file"
done

for folder in latest tidy; do
  "$PROGRAM" remove $folder -o - | cmp - raw.y4m
  "$PROGRAM" remove $folder -o - --salvage | cmp - raw.y4m
  "$PROGRAM" redraw cues $folder -o out
  cmp out/reel.y4m take/reel.y4m
  rm -r out
done

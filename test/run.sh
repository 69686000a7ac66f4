#!/bin/sh
# Runs the built program, $PROGRAM, on a real disk. It starts in an empty folder.
set -eu

mkdir kitchen
cp "$(dirname "$0")/../example/menu.json" kitchen/
chase() { "$PROGRAM" --kitchen kitchen "$@"; }

# Runs a command, and checks that it prints the text.
prints() {
  text=$1
  shift
  "$@" > out
  grep -qF -- "$text" out || { echo "$*: expected '$text', but got: $(cat out)"; exit 1; }
}

prints 'patty, bun, fries' chase menu
prints '#1 fries  waiting' chase order t1 fries

# The first cook leaves with the fries half done.
printf '\n' | prints 'started #1 fries' chase station fryer
printf '\n1\n' | prints 'took over #1 fries' chase station fryer
prints 't1, revision 1: ready' chase show t1

# An empty station exits when its input ends, whatever was typed.
(printf '\n'; sleep 0.2; printf '1\n\n') | timeout 30 "$PROGRAM" --kitchen kitchen station fryer > out
[ "$(cat out)" = 'press Enter for the next ticket' ]

# An order isn't taken for a station whose tickets would never be shown.
mv kitchen/stations/grill kitchen/stations/charcoal
ln -s charcoal kitchen/stations/grill
if chase order t3 burger 2> out; then echo 'a linked station was accepted'; exit 1; fi
grep -qF 'stations/grill has to be a folder, and not a link' out
rm kitchen/stations/grill
prints '#2 patty  waiting' chase order t3 burger

# A refusal makes no new folder for `mv` to put the renamed one inside. Nor does a link in its place
# get the tickets removed, once the menu has the new name.
mv kitchen/stations/grill kitchen/stations/oven
if chase show 2> out; then echo 'a moved ticket was accepted'; exit 1; fi
grep -qF 'ticket #2 belongs at grill, but its file is at oven' out
[ ! -e kitchen/stations/grill ]
ln -s oven kitchen/stations/grill
sed -i 's/grill/oven/' kitchen/menu.json
if chase show 2> out; then echo 'a linked ticket was accepted'; exit 1; fi
grep -qF 'stations/grill has to be a folder, and not a link' out
rm kitchen/stations/grill
mv kitchen/stations/oven kitchen/stations/grill
prints '#2 patty  waiting at grill' chase show t3

# A real disk keeps the cook's stamp: the second fries are timed from when they were finished, and
# neither a chmod nor a backup makes the first fresh again.
mkdir quick
sed 's/"spare_seconds": 600/"spare_seconds": 5/' kitchen/menu.json > quick/menu.json
quick() { "$PROGRAM" --kitchen quick "$@"; }
quick order t1 fries fries > /dev/null
printf '\n1\n' | prints 'done #1 fries' quick station fryer
(printf '\n'; sleep 6; printf '2\n') | prints 'done #2 fries' quick station fryer
chmod -R g+w quick
cp -al quick backup
prints 'binned    #1 fries' quick cancel t1
prints 'reused  #2 fries' quick order t2 fries

# A terminal that has news, but whose screen is stuck, doesn't hold up the others.
chase order t2 $(yes salad | head -n 1000) > /dev/null
rm kitchen/stations/larder/*
mkfifo screen
"$PROGRAM" --kitchen kitchen show > /dev/null 2> screen &
exec 3< screen
read -r _first_line <&3
prints 't1, revision 1: served' timeout 30 "$PROGRAM" --kitchen kitchen serve t1
cat <&3 > /dev/null
wait $!

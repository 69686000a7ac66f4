#!/bin/sh
# One order of 2,000 dishes goes through every command.
set -eu

cat > menu.json <<'END'
{
  "spare_seconds": 3600,
  "stations": { "grill": { "cooks": 1 }, "fryer": { "cooks": 1 } },
  "components": {
    "steak": { "station": "grill", "seconds": 0, "options": [["rare", "medium"]] },
    "fries": { "station": "fryer", "seconds": 0 }
  },
  "dishes": { "steak-frites": ["steak", "fries"] }
}
END

guests=${GUESTS:-2000}
dishes() { yes "$1" | head -n "$guests"; }
cook() { "$PROGRAM" station "$1" --timer --until-idle; }

# Checks that the file out has a matching line for each guest.
one_each() {
  found=$(grep -c -- "$1" out) || true
  [ "$found" = "$guests" ] || { echo "expected $guests lines with '$1', but got $found"; exit 1; }
}

"$PROGRAM" order wedding $(dishes steak-frites+rare) > out
one_each 'waiting at grill'
"$PROGRAM" amend wedding $(dishes steak-frites+medium) > out
one_each '^caught .*steak+rare'
cook grill > out
one_each '^done .*steak+medium'

"$PROGRAM" order wake $(dishes steak-frites+medium) > out
"$PROGRAM" cancel wedding > out
one_each '^reused .*for wake'
"$PROGRAM" bin $(ls stations/grill | cut -d. -f1) > out
one_each '^binned .*from wake, since it was spoiled'
one_each '^ordered .*for wake'
cook grill > out
one_each '^done .*steak+medium'
cook fryer > out
one_each '^done .*fries'
"$PROGRAM" serve wake > out
one_each 'done at grill'

"$PROGRAM" order gala $(dishes steak-frites+rare) > out
"$PROGRAM" add gala $(dishes steak-frites+medium) > out
one_each '^ordered .*steak+medium'
one_each '^    #.*steak+rare .*waiting at grill'
"$PROGRAM" cancel gala > out
one_each '^caught .*steak+rare'

[ "$("$PROGRAM" show)" = "no open orders
thrown away: $guests x steak+medium" ]
[ -z "$(ls -A stations/grill)$(ls -A stations/fryer)" ]

#!/bin/sh
# Runs the built program, $PROGRAM, in an empty folder.
set -eu

cat > net.json <<'END'
{
  "timing": {"answer_timeout": 3},
  "towers": [{"name": "a", "area": "west", "capacity": 1}],
  "phones": [{"name": "ann", "tower": "a", "cycle": 4, "offset": 1}]
}
END

test "$("$PROGRAM" check net.json)" = "1 tower, 1 phone"

#!/bin/sh
# Runs README.md's example, and checks that it prints what's shown there.
set -eu

example() { python3 "$(dirname "$0")/../example/with_services.py" "$PROGRAM" tmp/rack > out 2> err; }

cat > report <<'END'
ready      north-1/oak-street.pdf (revision r7)
ready      north-2/oak-street.pdf (revision r7)
ready      south-1/elm-road.pdf (revision r2)
END

example
diff report out
[ "$(tail -n 1 err)" = "preload: downloaded 600000 bytes, delivered 1000000 bytes" ]

# The second time, there's nothing to download.
example
diff report out
[ "$(grep -c downloaded err)" = 0 ]

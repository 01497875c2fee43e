#!/bin/sh
# Checks that a caller who rebuilds a division can't leave a part out. That's refused when their
# program is compiled, so this writes small programs and checks them.

program=tmp/rebuild.stet
mkdir -p tmp
trap 'rm -f $program' EXIT
status=0

boxes='Values.weighted([(12, 340), (15, 510), (28, 220), (30, 410), (60, 25)], p => p.0, p => p.1)
    .divide(3, :maximum)'
legend='Values.of([-12, -9, -2, 1, 3, 14, 18], key => key)
    .divide(3, :median, placement: breaks.Placement { permitted: :step(5) })'

# Takes a record's type, an expression that makes one, and the fields to rebuild it from.
expect_refused() {
  cat > $program <<END
import breaks { Values }

pub fn rebuilt() -> breaks.$1 {
  original = $2
  breaks.$1 { $(for field in $3; do printf '%s: original.%s, ' $field $field; done)}
}
END
  if ! stet check $program 2>&1 | grep -q 'error: missing-field'; then
    echo "a $1 was rebuilt from just: $3" >&2
    status=1
  fi
}

expect_refused Division "$boxes" 'classes cost'
expect_refused Division "$legend" 'classes cost lookup'

exit $status

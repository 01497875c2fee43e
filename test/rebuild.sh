#!/bin/sh
# Checks that a caller who rebuilds a division can't leave a part out. That's refused when their
# program is compiled, so this writes small programs and checks them.

program=tmp/rebuild.stet
mkdir -p tmp
trap 'rm -f $program' EXIT
status=0

boxes='Values.weighted([(12, 340), (15, 510), (28, 220), (30, 410), (60, 25)], p => p.0, p => p.1)
    .divide(3, :maximum)'
legend='Values.of([-12, -9, -2, 1, 3, 14, 18], key => key)
    .divide(3, :median, placement: breaks.Placement { permitted: :step(5) })'

# These take a record's type, an expression that makes one, and the fields to rebuild it from. The
# first also takes any ending for the pattern that reads those fields.
check_rebuilding() {
  fields=$(echo $3 | sed 's/ /, /g')
  cat > $program <<END
import breaks { $1, Values }

pub fn rebuilt() -> $1 {
  original = $2
  $1 { $fields$4 } = original
  $1 { $fields }
}
END
  stet check $program 2>&1
}

expect_refused() {
  if ! check_rebuilding "$@" ', ..' | grep -q 'error: missing-field'; then
    echo "a $1 was rebuilt from just: $3" >&2
    status=1
  fi
}

# A pattern with no `..` has to name every field, so one that's added later has to be listed too.
expect_each_is_needed() {
  if ! report=$(check_rebuilding "$@"); then
    echo "a $1 wasn't rebuilt from $3: $report" >&2
    status=1
  fi

  for field in $3; do
    expect_refused "$1" "$2" "$(printf '%s\n' $3 | grep -vx $field | paste -sd ' ' -)"
  done
}

expect_refused Division "$boxes" 'classes cost'
expect_each_is_needed Division "$legend" 'classes cost moved_breaks lookup'
expect_each_is_needed Class "$boxes.classes[0]" 'low high members weight representative cost'

exit $status

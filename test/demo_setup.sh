# The demo's scripts begin by reading this file. It has no "#!" line, so it isn't run as a test.
set -eu

folder=$(mktemp -d)
trap 'rm -r "$folder"' EXIT

stet build demo/main.stet -o "$folder/demo"

# Runs the demo with these arguments, and fails unless its report is the text on standard input.
# What the demo logged is left in "$folder/log".
expect_report() {
  "$folder/demo" "$@" > "$folder/report" 2> "$folder/log" || { cat "$folder/log" >&2; exit 1; }
  diff - "$folder/report"
}

# What the scripts in this folder share. Each reads this in while it's still at the package's top.

package=$PWD

# Prints the block in README.md that follows the line <!-- example: NAME -->, and fails unless
# there's exactly one.
readme_example() {
  awk -v marker="<!-- example: $1 -->" '
    /^```/ { inside = is_marked; found += is_marked; is_marked = 0; next }
    { is_marked = $0 == marker }
    inside
    END { exit found != 1 }
  ' "$package/README.md" || { echo "README.md needs one example marked $1" >&2; return 1; }
}

# Prints a line for each public function, constant and type, and for each trait that a type has, as
# in "chirp pub fn to_csv(…) -> Text". The first word is the module that `stet doc` shows it under.
public_declarations() {
  for file in "$package"/*.stet; do
    module=$(basename "$file" .stet)
    if [ "$module" = package ]; then continue; fi
    interface=$(cd "$package" && stet doc "./$module.stet")
    printf '%s\n' "$interface" | sed 's| *//.*||; s| {$||; s| = \[$||' \
      | awk -v module="$module" '/^(pub|export) |^[A-Za-z]+ is / { print module, $0 }'
  done
}

#!/bin/sh
# Runs README.md's first program, alone and with the lines that README.md adds to it, and checks
# that it prints what's shown there.
set -eu
. test/support/new_user.sh

# Prints one of README.md's blocks, given its language and its number among those.
block() {
  awk -v fence='```'"$1" -v number="$2" '
    $0 == "```" { is_inside = 0 }
    is_inside { print }
    $0 == fence && ++seen == number { is_inside = 1 }
  ' "$package/README.md"
}

block stet 1 > src/main.stet
stet run > printed
block text 1 | diff - printed

{ block stet 1 | sed '$d'; echo; block stet 2; echo '}'; } > src/main.stet
stet run > printed
{ block text 1; block text 2; } | diff - printed

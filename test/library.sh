#!/bin/sh
# Adds the library to a new project, as README.md says to, and runs the example there.
set -eu

library=$(cd "$(dirname "$0")/.." && pwd)
stet new user tool empty
cd user
stet add "$library" builders/gmp
sed 's|^import gmp |import builders/gmp |' "$library/examples/library.stet" > src/main.stet
test "$(stet run src/main.stet)" = '1134.00 54.00 30.00'

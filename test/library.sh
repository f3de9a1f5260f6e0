#!/bin/sh
# Adds the library to a project of someone else's, and runs README.md's example there.
set -eu
library=$(cd "$(dirname "$0")/.." && pwd)
caller=$(mktemp -d)
trap 'rm -rf "$caller"' EXIT

cd "$caller"
stet new . tool empty
stet add "$library" local/ready_to_open
sed -n '/^```stet$/,/^```$/p' "$library/README.md" | sed '/^```/d' > src/example.stet
grep -q '^test ' src/example.stet
stet test src/example.stet

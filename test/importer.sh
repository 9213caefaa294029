#!/bin/sh
# Proves a program that adds this package, and says that nothing it calls may panic. It needs a
# project of its own, since the prover takes less for granted about a package than about your code.
set -eu

package=$PWD
scratch=$(mktemp -d)
trap 'rm -rf "$scratch"' EXIT

stet new "$scratch/importer" tool empty
cd "$scratch/importer"
stet add "$package" bits/rrr

cat > src/main.stet <<'END'
must not panic

import bits/rrr { BitVector }

fn main() -> u8 { u8(BitVector.of_bools([false, true, true]).rank_ones(3)) }
END

stet prove

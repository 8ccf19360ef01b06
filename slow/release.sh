#!/bin/bash
# Releases programs that use the package, each from an empty cache, as on a new machine. Run it from
# the package's folder.
set -eu

package=$PWD
work=$(mktemp -d)
trap 'rm -rf "$work"' EXIT
export STET_CACHE=$work/cache
mkdir -p "$work/caller/src" "$STET_CACHE"
cd "$work/caller"
cp "$package/package.stet" .
stet add "$package" local/quantized

# Releases and runs a program that quantizes [1] as `a`, and then prints each expression.
release() {
  cat > src/main.stet <<END
import local/quantized

fn main() {
  a = quantized.quantize([1.0], quantized.Format { bits: 8, block_size: 64 })
$(printf '  Console.print("{%s}")\n' "$@")
}
END
  echo "Releasing: $*"
  rm -rf "$STET_CACHE" out proofs
  mkdir "$STET_CACHE"
  stet release
  out/main > "$work/printed"
}

release 'a.times(0.3).to_floats()'
awk -v value="$(tr -d '[]' < "$work/printed")" 'BEGIN { exit !(0.2999 <= value && value <= 0.3001) }'

echo "Every program was released."

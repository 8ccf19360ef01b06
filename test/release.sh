#!/bin/bash
# Releases a program that makes every call and must not panic, from an empty cache, as on a new
# machine. With --each-call it also releases each call alone, with that promise and without it.
set -eu

mode=${1:-}
package=$PWD
work=$(mktemp -d)
trap 'rm -rf "$work"' EXIT
export STET_CACHE=$work/cache
mkdir -p "$work/caller/src" "$STET_CACHE"
cd "$work/caller"
cp "$package/package.stet" .
stet add "$package" local/quantized

# Releases and runs a program that begins with a promise, which may be empty. It quantizes [1] as
# `a`, and then prints each of the other arguments.
release() {
  cat > src/main.stet <<END
$1

import local/quantized

fn main() {
  a = quantized.quantize([1.0], quantized.Format { bits: 8, block_size: 64 })
$(printf '  Console.print("{%s}")\n' "${@:2}")
}
END
  echo "Releasing: $*"
  rm -rf "$STET_CACHE" out proofs
  mkdir "$STET_CACHE"
  stet release

  # A caller doesn't get our proofs/found/, and its searches go differently with each set of calls.
  # So a proof that's near the limit for this one may be past it for another.
  if [ "$mode" = --each-call ] && [ -d proofs/found ]; then
    echo "These proofs took a long search, so they need more steps:" $(ls proofs/found)
    exit 1
  fi

  out/main > "$work/printed"
  if [ "$2" = "$gain" ]; then
    awk -F '[][]' 'NR == 1 { is_close = 0.2999 <= $2 && $2 <= 0.3001 } END { exit !is_close }' \
      "$work/printed"
  fi
}

gain='a.times(0.3).to_floats()'
calls=(
  "$gain"
  'a.to_floats()'
  '(a.get(0) else 0.0, a.error_bound(), a.byte_size(), a.clipped)'
  'if a.size() > 0 { a.code(0) } else { 0 }'
  'a.blocks.map(block => block.scale())'
  'a.rescale(quantized.Format { bits: 5, block_size: 2, scaling: :clip_outliers }).to_floats()'
  'a.add(a).to_floats()'
  'a.multiply(a).to_floats()'
  'a.dot(a)'
  'a.save().size'
  'quantized.load(a.save()).to_floats()'
  'quantized.load_all(a.save()).bytes_used'
)

release "must not panic" "${calls[@]}"
if [ "$mode" = --each-call ]; then
  release "" "${calls[@]}"
  for call in "${calls[@]}"; do
    release "must not panic" "$call"
    release "" "$call"
  done
fi

echo "Every program was released."

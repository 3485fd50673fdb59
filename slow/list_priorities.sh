#!/bin/sh
# Releases programs whose priorities are or hold lists or arrays, and which have a claim of their
# own. It takes several minutes. Run it from the package's folder after changing a claim or a proof.
set -eu

release=test/helpers/release_caller.sh

$release board 'List<Text>' '["b"]' '["a"]'
$release board '[Int; 2]' '[2, 1]' '[1, 2]'
$release board Urgency 'Urgency { levels: [2] }' 'Urgency { levels: [1] }'
$release every_call 'List<Int>' '[1, 0]' '[1]'

# The more parts a comparison has, the harder it is on a proof that looks inside it (rank.stet).
$release every_call 'List<List<Int>>' '[[2]]' '[[1]]'
$release every_call '[F64; 2]' '[2.0, 1.0]' '[1.0, 2.0]'
$release every_call '[[Int; 2]; 2]' '[[1, 2], [2, 2]]' '[[1, 2], [2, 1]]'
$release every_call '(Int, List<Text>, F64, [F64; 2], Text)' \
  '(2, [], 0.0, [0.0, 0.0], "")' '(1, [], 0.0, [0.0, 0.0], "")'
$release every_call 'List<[F64; 2]>' '[[2.0, 1.0]]' '[]'
$release every_call '(List<F64>, List<F64>)' '([2.0], [])' '([1.0], [])'

# A known limit, which README.md gives: in a caller's release, Stet can't prove the laws of this
# type's `<`, which are in proofs/rank.stet. Only a failure for some other reason fails this script.
grid='[[F64; 3]; 3]'
echo "Trying the known limit, $grid"
if log=$($release every_call "$grid" '[[2.0; 3]; 3]' '[[1.0; 3]; 3]' 2>&1); then
  echo "$grid releases now. Move it up among the others, and update README.md and NOTES.md."
  exit 0
fi

law='deps/my\.keyedqueue/proofs/rank\.stet:[0-9]+'
if ! printf '%s\n' "$log" | tail -n 1 | grep -Eq "^release: FAILED: [^(]*\($law(, $law)*\)\.$"; then
  printf '%s\n' "$log"
  echo "$grid failed, but not just at the laws of its order."
  exit 1
fi

echo "Known limit: $grid still can't be released. Every other caller was."

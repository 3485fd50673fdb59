#!/bin/sh
# Releases programs whose priorities are or hold lists or arrays, and which have a claim of their
# own. It takes several minutes. Run it from the package's folder after changing a claim or a proof.
set -eu

release=test/helpers/release_caller.sh

$release board 'List<Text>' '["b"]' '["a"]'
$release board '[Int; 2]' '[2, 1]' '[1, 2]'
$release board Urgency 'Urgency { levels: [2] }' 'Urgency { levels: [1] }'
$release every_call 'List<Int>' '[1, 0]' '[1]'

# The more parts a comparison has, the harder it is on a proof that looks inside it (rank.stet).
$release every_call 'List<List<Int>>' '[[2]]' '[[1]]'
$release every_call '[F64; 2]' '[2.0, 1.0]' '[1.0, 2.0]'
$release every_call '[[Int; 2]; 2]' '[[1, 2], [2, 2]]' '[[1, 2], [2, 1]]'
$release every_call '(Int, List<Text>, F64, [F64; 2], Text)' \
  '(2, [], 0.0, [0.0, 0.0], "")' '(1, [], 0.0, [0.0, 0.0], "")'
$release every_call 'List<[F64; 2]>' '[[2.0, 1.0]]' '[]'
$release every_call '(List<F64>, List<F64>)' '([2.0], [])' '([1.0], [])'

# This one still fails, at the first two laws in proofs/rank.stet. See the question in NOTES.md.
$release every_call '[[F64; 3]; 3]' '[[2.0; 3]; 3]' '[[1.0; 3]; 3]'

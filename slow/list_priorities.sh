#!/bin/sh
# Releases programs whose priorities are or hold lists or arrays, and which have a claim of their
# own. It takes several minutes. Run it from the package's folder after changing a claim or a proof.
set -eu

release=test/helpers/release_caller.sh

$release board 'List<Text>' '["b"]' '["a"]'
$release board '[Int; 2]' '[2, 1]' '[1, 2]'
$release board Urgency 'Urgency { levels: [2] }' 'Urgency { levels: [1] }'
$release every_call 'List<Int>' '[1, 0]' '[1]'

#!/bin/sh
# README.md offers a flat array in place of `[[F64; 3]; 3]`, which can't be released with a claim.
exec test/helpers/release_caller.sh every_call '[F64; 9]' '[2.0; 9]' '[1.0; 9]'

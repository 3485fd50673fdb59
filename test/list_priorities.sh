#!/bin/sh
# A program with list priorities and a claim of its own can be released. slow/ has more like it.
exec test/helpers/release_caller.sh board 'List<Int>' '[1, 0]' '[1]'

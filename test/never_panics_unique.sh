#!/bin/sh
# A caller whose items can't be copied can be released with the claim that README.md advises.
. test/support/caller.sh

is_released "many calls" '.b.cc#' "$cannot_be_copied" "$advice" "$many_calls"

#!/bin/sh
# A caller whose items can't be copied can be released with the claim that README.md advises.
. test/support/caller.sh

is_released "many calls" '.b.cc#' "$cannot_be_copied" "$advice" "$many_calls"

is_released "many calls, and then a lookup" '.c.cc#' "$cannot_be_copied" "$advice" "$many_calls$lookup"

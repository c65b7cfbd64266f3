#!/bin/sh
# A caller whose items are text can be released with the claim that README.md advises.
. test/support/caller.sh

is_released "place and resize" 'baa...' "$plain_text" "$advice" '
  row.place(named("b"), 0)
  row.resize(1, 2)'

is_released "many calls" '.b.cc#' "$plain_text" "$advice" "$many_calls"

is_released "many calls, and then a lookup" '.c.cc#' "$plain_text" "$advice" "$many_calls$lookup"

#!/bin/sh
# A program that relies on every claim is released with the states, actions and goals that are the
# hardest on a proof: those that hold a Set, a Map, a stored function or a `()`.

. test/users/release.sh
. test/users/shapes.sh

# The shapes are for the state, the action, the feature and the goal.
expect_release_with set.text set.text text set.text
expect_release_with with_function.int with_function.int int map.float
expect_release_with with_unit.text with_unit.text with_unit.text with_unit.text

finish

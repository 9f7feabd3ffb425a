#!/bin/sh
# A program that relies on every claim is released, whatever its features are made of.
# slow/release_shapes.sh tries many more types.

. test/users/release.sh
. test/users/shapes.sh

# The shapes are for the state, the action, the feature and the goal.
expect_release_with text text text text
expect_release_with list.text pair.int list.optional.pair.list.text list.list.int
expect_release_with tree.text distinct.text frozen.list.refined.text record.list.text
expect_release_with index byte index array.box.text
expect_release_with_units

finish

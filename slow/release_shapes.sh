#!/bin/sh
# Releases a program that relies on every claim, with each kind of type in each place where the
# package accepts it. Run this from the package's top after changing a proof. It takes about ten
# minutes.

. test/users/release.sh
. test/users/shapes.sh

try_everywhere() {
  case $1 in
    *float* | *set* | *map* | *with_function* | *with_bound*) feature=text ;;  # A Set can't hold these.
    *) feature=$1 ;;
  esac

  expect_release_with "$1" "$1" "$feature" "$1"
}

for shape in int byte text float index distinct.text; do
  try_everywhere "$shape"
  try_everywhere "list.$shape"
done

for outer in list array pair with_unit optional frozen box set map record refined tree; do
  for inner in int text list.text; do try_everywhere "$outer.$inner"; done
done

# README.md says why a stored function has to be in a list, if reading the value could panic.
for shape in with_function.int with_function.text list.with_function.list.text; do
  try_everywhere "$shape"
done

# A goal may hold a function in any way, with or without a bound argument.
for outer in record array pair optional box frozen map tree list; do
  expect_release_with int int int "$outer.with_bound.int"
done

for shape in with_bound.list.text with_bound.with_bound.int with_function.list.text; do
  expect_release_with text text text "$shape"
done

finish

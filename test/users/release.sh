# Releases a program as a user of the package would. Scripts source this from the package's top.
#
# A user's release proves the package's claims again, with the user's own types and without
# proofs/found/. So it can fail where `stet prove` passes here.

set -eu

work=$(mktemp -d)
trap 'rm -rf "$work"' EXIT

# expect_release TITLE OUTPUT < PROGRAM
# Checks that the program is released, in a project of its own, and that the release prints OUTPUT.
expect_release() {
  project=$(mktemp -d "$work/XXXXXX")
  mkdir "$project/src"
  cat > "$project/src/main.stet"
  cp package.stet "$project"

  package=$PWD
  if ! (cd "$project" && stet add "$package" scope/novelty && stet release) > "$project.log" 2>&1
  then
    cat "$project.log"
    fail "$1: it isn't released"
  elif ! printed=$("$project/out/main") || [ "$printed" != "$2" ]; then
    fail "$1: it printed '$printed', and not '$2'"
  else
    echo "ok: $1"
  fi
}

# The failures are kept in a file, since a pipe runs `expect_release` in a shell of its own.
fail() { echo "FAILED: $1" | tee -a "$work/failures"; }

finish() {
  if [ -e "$work/failures" ]; then
    cat "$work/failures"
    exit 1
  fi
}

#!/bin/sh
# `stet accept` keeps a copy of the word lists of every release. A player may have a game from any of
# them, so this compares each with the lists of today.
set -eu
export LC_ALL=C
today=site/src/words

# Prints the words that this constant has held in any release.
released() {
  for copy in $(sed -n "s/.*const $1: Str = embed \"\(.*\)\".*/\1/p" saved/*.saved); do
    cat "saved/site/src/$copy"
  done
}

# Fails with the message, unless all of the words are in the files.
expect_in() {
  message=$1 words=$2
  shift 2
  [ -n "$words" ] || { echo "No released words were found in saved/."; exit 1; }
  lost=$(echo "$words" | tr ' ' '\n' | sort -u | grep -vxF "$(cat "$@" | tr ' ' '\n')" || true)
  [ -z "$lost" ] || { echo "$message:" $lost; exit 1; }
}

expect_in "These may be on a robe, so put them in withdrawn.txt" \
  "$(released other_text; released withdrawn_text)" \
  $today/common.txt $today/other.txt $today/withdrawn.txt

expect_in "A panel on a loom may need these, so they have to stay listed" \
  "$(released common_text)" \
  $today/common.txt $today/other.txt

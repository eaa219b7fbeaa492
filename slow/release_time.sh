#!/bin/sh
# Checks that importers are released as quickly as they were with an earlier revision of the package.
#
# Usage, from the project's top: slow/release_time.sh [REVISION [PAIRS]]
#
# A pair takes about two minutes, and needs the machine to itself. Single times vary by a third, so
# this judges the median ratio of runs that are next to each other.
set -eu

. test/importer_programs.sh

package=$PWD
revision=${1:-fa565db}
pairs=${2:-9}
work=$(mktemp -d)
trap 'rm -rf "$work"' EXIT

# Makes an importer of the given name, for the package in the given folder.
new_side() {
  mkdir "$work/$1"
  (cd "$work/$1" && stet new . tool empty && stet add "$2" me/matched)
}

# Adds the release's elapsed seconds to the file of the given name.
time_release() {
  start=$(date +%s.%N)
  STET_CACHE=$work/run/cache stet release > "$work/log" 2>&1 || { cat "$work/log"; exit 1; }
  echo "$start $(date +%s.%N)" | awk '{ print $2 - $1 }' >> "$work/$1"
}

# Enters a new copy of a side's project, which has no cache and no saved proofs.
start_afresh() {
  cd "$work"
  rm -rf run
  mkdir run
  cp -R "$1" run/project
  cd run/project
}

# Prints each pair's ratio and times, and fails if the median ratio is above the given one.
judge() {
  paste "$work/$1.before" "$work/$1.now" | awk '{ print $2 / $1, $1, $2 }' | sort -n |
    awk -v name="$1" -v most="$2" '
      { ratios[NR] = $1; printf "%s: %.2f (%.2f s before, %.2f s now)\n", name, $1, $2, $3 }
      END {
        median = (ratios[int((NR + 1) / 2)] + ratios[int(NR / 2) + 1]) / 2
        printf "%s: the median is %.2f, and may be up to %s\n", name, median, most
        exit (median > most)
      }'
}

mkdir "$work/package"
git archive "$revision" | tar -x -C "$work/package"
new_side before "$work/package"
new_side now "$package"

for pair in $(seq "$pairs"); do
  if [ $((pair % 2)) = 1 ]; then sides='before now'; else sides='now before'; fi
  for side in $sides; do
    start_afresh "$side"
    write_claims_on_reaches
    time_release "with_claims.$side"
    add_an_edge
    time_release "after_an_edit.$side"
  done

  for side in $sides; do
    start_afresh "$side"
    write_readme_example
    time_release "without_claims.$side"
  done
done

status=0
judge with_claims 1.1 || status=1
judge without_claims 1.1 || status=1
judge after_an_edit 1.5 || status=1  # This one is so brief that it varies more.
exit $status

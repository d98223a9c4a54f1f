#!/bin/sh
# Tries all the code that shows how to use this package, in a program that has added it. Code in the
# package's own folder may do things that an importer may not, such as print a Value.
set -eu

package=$PWD
work=$(mktemp -d)
trap 'rm -rf "$work"' EXIT

stet new "$work/user" tool empty >/dev/null
cd "$work/user"
stet add "$package" acme/expand_contract >/dev/null

cp -R "$package/demo" "$package/tests" src/
for file in src/demo/* src/tests/*; do
  sed 's|^import expand_contract|import acme/expand_contract|' "$file" >"$work/edited"
  mv "$work/edited" "$file"
done

# Each example in README.md is followed by a block of what it prints.
awk '
  /^```stet/ { file = "src/readme_" ++count ".stet"; next }
  /^```text/ { file = "src/readme_" count ".txt"; next }
  /^```/ { file = "" }
  file { print >file }
' "$package/README.md"

for example in src/readme_*.stet; do
  stet run "$example" >"$work/printed"
  diff "${example%.stet}.txt" "$work/printed"
done

stet test src/demo
stet test src/tests

# An importer's own claims can use the spec functions that are `pub`, so those have to keep their
# names and arguments.
cat >src/claims.stet <<'END'
import acme/expand_contract { Counts, Phase, Plan, Record, RollbackCounts }

pub spec fn about_a_record(plan: Plan, phase: Phase, stored: Record, accepting: [Text]) -> Bool {
  plan.is_ready(phase: phase, stored: stored)
    or plan.needs_correcting(phase: phase, stored: stored)
    or plan.has_bad_values(stored: stored)
    or plan.has_orphaned_values(form: phase.reads, stored: stored)
    or plan.is_backfilled(before: stored, after: stored)
    or plan.can_be_restored(stored: stored)
    or plan.is_restored(stored: stored)
    or plan.would_lose_data(stored: stored, accepting: accepting)
    or plan.lists_fields_at_stake(names: accepting, stored: stored, accepting: accepting)
}

pub spec fn about_counts(phase: Phase, ahead: Counts, back: RollbackCounts) -> Bool {
  ahead.show_all_convertible(phase: phase)
    or ahead.show_all_converted(phase: phase)
    or back.are_whole(phase: phase, is_store_empty: false)
}
END
stet check src/claims.stet

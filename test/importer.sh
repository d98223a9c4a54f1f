#!/bin/sh
# Tries all the code that shows how to use this package, in a program that has added it. Code in the
# package's own folder may do things that an importer may not, such as print a Value.
set -eu

package=$PWD
work=$(mktemp -d)
trap 'rm -rf "$work"' EXIT

stet new "$work/user" tool empty >/dev/null
cd "$work/user"
stet add "$package" acme/expand_contract >/dev/null

cp -R "$package/demo" "$package/tests" src/
for file in src/demo/* src/tests/*; do
  sed 's|^import expand_contract|import acme/expand_contract|' "$file" >"$work/edited"
  mv "$work/edited" "$file"
done

awk '/^```stet/ { file = "src/readme_" ++count ".stet"; next } /^```/ { file = "" } file { print >file }' \
  "$package/README.md"

for example in src/readme_*.stet; do stet run "$example" >/dev/null; done
stet test src/demo
stet test src/tests

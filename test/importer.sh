#!/bin/sh
# Runs the demo as a user would, in a program that has added this package. Code in the package's
# own folder may do things that an importer may not, such as print a Value.
set -eu

package=$PWD
work=$(mktemp -d)
trap 'rm -rf "$work"' EXIT

stet new "$work/user" tool empty >/dev/null
cd "$work/user"
stet add "$package" acme/expand_contract >/dev/null

sed 's|^import expand_contract|import acme/expand_contract|' "$package/demo/main.stet" >src/demo.stet
stet run src/demo.stet >/dev/null

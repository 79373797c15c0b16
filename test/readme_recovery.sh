#!/bin/sh
# Checks that README.md's recovery is the one that's tested in demo/, builds it as README.md says
# to, and runs it on a save.
set -eu

. test/readme.sh
enter_new_project
mkdir src/recovery
example recovery >src/recovery/main.stet
example recovery-limits >>package.stet
sed 's|lab/recall|recall|' src/recovery/main.stet | diff "$package/demo/recovery.stet" -
stet build src/recovery/main.stet --dev -o recovery

echo '{"keeps_quarantines":true,"instruments":{
  "a":{"due":"2027-03-15","quarantine":{"since":"2072-03-16","due":"2027-03-15"},
    "done":[{"action":"notify_owner","on":"2072-03-16"},{"action":"quarantine","on":"2072-03-16"}]},
  "b":{"due":"2027-03-01","done":[{"action":"notify_owner","on":"2027-03-02"}]}}}' >wrong.json
cp wrong.json watchlist.json

for date in "" tomorrow; do
  if ./recovery $date >output 2>&1; then fail "the recovery ran without a date"; fi
  cmp -s wrong.json watchlist.json || fail "the recovery changed the save without a date"
done

example recovery-command >command.sh
sh command.sh >output || fail "the recovery failed"
[ "$(cat output)" = "a starts again: unlock it" ] || fail "the recovery should only name a"
if grep -q 2072 watchlist.json; then fail "the save still has the wrong day"; fi
grep -q 2027-03-02 watchlist.json || fail "the save has lost b's notice"

./recovery 2027-03-10 >output 2>&1 || fail "the recovery refused its own save"
[ ! -s output ] || fail "a second recovery should do nothing"

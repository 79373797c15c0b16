#!/bin/sh
# Builds the daily job as README.md says to, and runs it with no save and on saves edited by hand.
# It reads the real clock, so the dates that it has to act on are in the past.
set -eu

. test/readme.sh
enter_new_project
stet build src/main.stet --dev -o job

# The clock may pass midnight, so the day of a run is read from its save.
quarantine_day() {
  sed 's/.*"action":"quarantine","on":"\([^"]*\)".*/\1/' watchlist.json
}

stet run >output || fail "the job failed with no save"
example job-output >shown
[ "$(cat output)" = "$(sed "s/2027-01-07/$(quarantine_day)/" shown)" ] || fail "README.md shows other output"
[ "$(ls letters)" = scale-7-notify_owner.txt ] || fail "the job should only write to the sample's owner"
rm -r letters

# Runs the job on a save with one name misspelled, by leaving off its last letter unless $3 is given.
expect_refused() {
  typo=${3:-${2%?}}
  rm -rf letters
  echo "$1" | sed "s/\"$2\"/\"$typo\"/" >edited.json
  cp edited.json watchlist.json
  if ./job >output 2>&1; then fail "the job accepted $typo"; fi
  grep -qw "$typo" output || fail "the error doesn't name $typo"
  [ -z "$(ls letters)" ] || fail "the job wrote a letter in spite of $typo"
  cmp -s edited.json watchlist.json || fail "the job changed the save that has $typo"
}

save='{"instruments":{
  "a":{"due":"2020-03-16","done":[],"replaced_dues":["2020-05-01"],
    "last_calibration":{"on":"2020-03-10","settled_due":"2020-03-16","settled_earlier":["2020-03-13"]}},
  "b":{"due":"2020-03-16","done":[{"action":"notify_owner","on":"2020-03-17"}],
    "failure":{"action":"copy_manager","since":"2020-03-20","reason":"no mail"}}}}'

echo "$save" >watchlist.json
./job >output 2>&1 || fail "the job refused a good save"
today=$(quarantine_day)
[ "$(cat output)" = "Quarantining b
b quarantine succeeded
b has been in quarantine since $today, and is not ready for release" ] || fail "the job should only quarantine b, which is past the deadline"
[ -z "$(ls letters)" ] || fail "the copy to b's manager should wait for its delay"
./job >output 2>&1 || fail "the job refused its own save"

# Once that quarantine is old enough, the step that it overtook is due.
sed "s/$today/2020-03-31/g" watchlist.json >aged.json
mv aged.json watchlist.json
./job >output 2>&1 || fail "the job refused a save with an overtaken step"
[ "$(cat output)" = "b copy_manager succeeded
b has been in quarantine since 2020-03-31, and is not ready for release" ] || fail "the job should only copy b's manager"
[ "$(ls letters)" = b-copy_manager.txt ] || fail "the job should only write to b's manager"

for name in last_calibration instruments due done replaced_dues on settled_due settled_earlier \
  action failure since reason; do
  expect_refused "$save" $name
done

# a is ready, and the releases of b and c have failed. b has become overdue again since, and is past
# the deadline. c has a later calibration, which is dated in the future.
locked='{"keeps_quarantines":true,"instruments":{
  "a":{"due":"2020-03-16","last_calibration":{"on":"2020-04-01","settled_due":"2020-03-16"},
    "quarantine":{"since":"2020-03-27","due":"2020-03-16","is_recalibrated":true}},
  "b":{"due":"2021-04-01","last_calibration":{"on":"2020-04-01","settled_due":"2020-03-16"},
    "quarantine":{"since":"2020-03-27","due":"2020-03-16","is_recalibrated":true,
      "failure":{"since":"2020-04-02","reason":"offline"}}},
  "c":{"due":"2020-03-16","last_calibration":{"on":"9999-01-01","settled_due":"2020-03-16"},
    "quarantine":{"since":"2020-03-27","due":"2020-03-16","is_recalibrated":true,
      "failure":{"since":"2020-04-02","reason":"offline"}}}}}'

list="b has been in quarantine since 2020-03-27, and is not ready for release
c has been in quarantine since 2020-03-27, and is not ready for release
  Its release has failed since 2020-04-02: offline"

echo "$locked" >watchlist.json
./job >output 2>&1 || fail "the job refused a save with quarantines"
[ "$(cat output)" = "Releasing a
Quarantining b
a release succeeded
b notify_owner succeeded
b quarantine succeeded
$list" ] || fail "the job should release a, chase b and list b and c"
./job >output 2>&1 || fail "the job refused its own save with a quarantine"
[ "$(cat output)" = "$list" ] || fail "a second run should only list b and c"

for name in keeps_quarantines quarantine is_recalibrated; do
  expect_refused "$locked" $name
done

old_save='{"instruments":{"a":{"due":"2027-03-15","done":[],"last_calibration":{"on":"2027-03-10","settled_due":"2027-03-15"}},"b":{"due":"2027-03-15","done":[{"action":"notify_owner","on":"2027-03-16"}]}}}'
expect_refused "$old_save" last_calibration last_calibraton

// Opens saves as earlier versions of the package wrote them. saves.stet lists the kinds.

import json
import recall { Job, Watchlist }

import ../dates { april, date, march, may }
import ./lab { Lab, WorkingLab, held, ready, restarted, run_usual, usual_jobs, wrong_day }

with Lab = WorkingLab {}

test "a save from before replaced due dates were kept still opens, with none known" {
  var watchlist = json.decode_saved<Watchlist>(
    `{"instruments":{"a":{"due":"2027-03-15","done":[],`
      + `"last_calibration":{"on":"2027-03-10","settled_due":"2027-03-15"}},`
      + `"b":{"due":"2027-03-15","done":[{"action":"notify_owner","on":"2027-03-16"}]}}}`
  )

  expect watchlist.get(each("a", "b"))?.replaced_dues.size == 0
  expect run_usual(edit watchlist, [march(19)]) == ["03-19 b due 03-15: copy_manager succeeded"]
}

// This is from before quarantines were kept.
const saved_without_quarantines = `{"instruments":{"a":{"due":"2027-03-15","done":[`
  + `{"action":"notify_owner","on":"2027-03-16"},{"action":"copy_manager","on":"2027-03-19"},`
  + `{"action":"quarantine","on":"2027-03-26"}],`
  + `"last_calibration":{"on":"2027-03-30","settled_due":"2027-03-15"},"replaced_dues":[]},`
  + `"b":{"due":"2027-03-15","done":[`
  + `{"action":"notify_owner","on":"2027-03-16"},{"action":"copy_manager","on":"2027-03-19"},`
  + `{"action":"quarantine","on":"2027-03-26"}],`
  + `"last_calibration":{"on":"2026-03-10","settled_due":"2026-03-15"},"replaced_dues":[]}}}`

test "an older save's quarantines are found among its done steps" {
  var watchlist = json.decode_saved<Watchlist>(saved_without_quarantines)
  expect watchlist.quarantined(march(31)) == [ready("a"), held("b")]
  watchlist.watch("b", april(30))
  expect restarted(watchlist).quarantined(march(31)) == [ready("a"), held("b")]
  expect run_usual(edit watchlist, [march(31)]) == ["03-31 a due 03-15: release succeeded"]
  expect restarted(watchlist).quarantined(march(31)) == [held("b")]
}

test "a restart doesn't take a released instrument's done step for an older save's quarantine" {
  var watchlist = json.decode_saved<Watchlist>(saved_without_quarantines)
  watchlist.record_release("a", march(31))
  expect watchlist.get("a")?.has_done(:quarantine) == true
  expect restarted(watchlist).quarantined(march(31)) == [held("b")]
}

// An importer's own type may not keep versions, so the upgrade can't depend on one.
data LabState is json.Json { watchlist: Watchlist }

test "an older save's quarantines are found inside an importer's own type" {
  state = json.decode<LabState>(`{"watchlist":` + saved_without_quarantines + `}`)
  expect state.watchlist.quarantined(march(31)) == [ready("a"), held("b")]
}

test "an older save's ladder keeps its jobs, and no later one has them" {
  // The save can't say whether `a` had been removed, so its next ladder is new either way.
  var watchlist = json.decode_saved<Watchlist>(
    each(
      `{"instruments":{"a":{"due":"2027-03-15"}},"keeps_quarantines":true}`,
      `{"instruments":{},"keeps_quarantines":true}`,
    )
  )

  older = Job { action: :notify_owner, id: "a", due: march(15) }
  if watchlist.get("a") is not none {
    expect usual_jobs(edit watchlist, [march(16)]) == [older]
    if each(false, true) { watchlist.remove("a") } else { watchlist.watch("a", april(30)) }
  }

  watchlist.watch("a", march(15))
  jobs = usual_jobs(edit watchlist, [march(17)])
  expect jobs.map(job => Job { ..job, ladder_number: 0 }) == [older] and jobs != [older]
}

// This instrument was quarantined, and then given last year's certificate and an extension.
const saved_with_old_certificate = `{"instruments":{"a":{"due":"2027-04-30","done":[],`
  + `"last_calibration":{"on":"2026-03-10","settled_due":"2026-03-15"},`
  + `"replaced_dues":["2027-03-15"],`
  + `"quarantine":{"since":"2027-03-26","due":"2027-03-15","is_recalibrated":true}}},`
  + `"keeps_quarantines":true}`

test "last year's certificate doesn't make an older save's instrument ready" {
  var watchlist = json.decode_saved<Watchlist>(saved_with_old_certificate)
  expect run_usual(edit watchlist, [march(30)]) == []
  expect watchlist.quarantined(march(30)) == [held("a")]

  watchlist.record_calibration("a", march(31), due: april(30))
  expect run_usual(edit watchlist, [march(31)]) == ["03-31 a due 03-15: release succeeded"]
}

// This instrument was quarantined twice. It was saved before and after its next due date was given.
const saved_with_step = `{"instruments":{"a":{"due":"2027-04-30","done":[`
  + `{"action":"notify_owner","on":"2027-05-03"},{"action":"copy_manager","on":"2027-05-06"},`
  + `{"action":"quarantine","on":"2027-05-13"}],"replaced_dues":["2027-03-15"],`
  + `"quarantine":{"since":"2027-03-26","due":"2027-04-30","is_recalibrated":false}}},`
  + `"keeps_quarantines":true}`

const saved_without_step = `{"instruments":{"a":{"due":"2027-06-30","done":[],`
  + `"replaced_dues":["2027-03-15","2027-04-30"],`
  + `"quarantine":{"since":"2027-03-26","due":"2027-04-30","is_recalibrated":false}}},`
  + `"keeps_quarantines":true}`

test "an older save gives the day of its last quarantine, or else the earliest that it could be" {
  (saved, id, earliest) = each(
    (saved_with_step, "a", may(13)),
    (saved_without_step, "a", may(1)),
    (saved_with_old_certificate, "a", march(26)),
    (saved_without_quarantines, "b", march(26)),
  )

  var watchlist = json.decode_saved<Watchlist>(saved)
  watchlist.watch(id, date("2027-06-30"))
  if each(false, true) { watchlist = restarted(watchlist) }
  too_early = earliest.plus_days(-1) else panic("it's in 2027")
  expect watchlist.record_release(id, too_early) fails :before_quarantine(id, earliest)
  expect watchlist.record_release(id, earliest) succeeds
}

// A wrong clock quarantined this instrument, and then a real run did, which kept the first day.
pub const saved_with_wrong_first_day = `{"instruments":{"a":{"due":"2027-09-15","done":[`
  + `{"action":"notify_owner","on":"2027-09-16"},{"action":"quarantine","on":"2027-09-30"}],`
  + `"quarantine":{"since":"2072-03-16","due":"2027-09-15"}}},"keeps_quarantines":true}`

test "an older save's first day is read as it was written, and doesn't hold up a release by hand" {
  var watchlist = json.decode_saved<Watchlist>(saved_with_wrong_first_day)
  watchlist.watch("a", date("2027-12-31"))
  watchlist = restarted(watchlist)
  locked_on = date("2027-09-30")
  expect watchlist.quarantined(locked_on).map(row => row.since) == [wrong_day]
  expect watchlist.record_release("a", date("2027-09-29")) fails :before_quarantine("a", locked_on)
  expect watchlist.record_release("a", locked_on) succeeds
}

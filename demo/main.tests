import system { FakeLog, FakeStdout }

test "the oven is quarantined, and the scale is calibrated in time" {
  var stdout = FakeStdout.new()
  code = with Console = edit stdout, Log = FakeLog.new() { main() }
  expect code == 0
  expect stdout.out.utf8_lossy().lines() == [
    "2027-03-02 oven: notify_owner failed: the mail bounced",
    "2027-03-02 scale: notify_owner succeeded",
    "2027-03-03 oven: notify_owner succeeded",
    "2027-03-04 scale: copy_manager succeeded",
    "2027-03-05 oven: copy_manager succeeded",
    "2027-03-09 scale: calibrated",
    "2027-03-11 oven: quarantine succeeded",
  ]
}

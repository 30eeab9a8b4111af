import system { FakeLog, FakeStdout }

test "the demo fills in its reply" {
  var stdout = FakeStdout.new()
  code = with Console = edit stdout, Log = FakeLog.new() { main() }
  expect code == 0
  expect stdout.out.utf8_lossy().lines() == [
    "insert Hi [name], we've shipped your item. Thanks, name!",
    "type   Hi Zoë|, we've shipped your item. Thanks, Zoë!",
    "tab    Hi Zoë, we've [shipped] your item. Thanks, Zoë!  (shipped / refunded)",
    "choose Hi Zoë, we've refunded| your item. Thanks, Zoë!  (shipped / refunded)",
    "tab    Hi Zoë, we've refunded [your item]. Thanks, Zoë!",
    "insert Hi Zoë, we've refunded order #[0000]. Thanks, Zoë!",
    "type   Hi Zoë, we've refunded order #4711|. Thanks, Zoë!",
    "tab    Hi Zoë, we've refunded order #4711|. Thanks, Zoë!",
    "tab    Hi Zoë, we've refunded order #4711. Thanks, Zoë!|",
  ]
}

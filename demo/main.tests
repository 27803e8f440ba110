import system { FakeLog, FakeStdout }

test "only the newcomer's pairs are scored a second time" {
  var stdout = FakeStdout.new()
  code = with Console = edit stdout, Log = FakeLog.new() { main() }
  expect code == 0
  expect stdout.out.utf8_lossy() == """
    10 pairs to score
    ARDYYGSSY is like:
      AKGGWLDP 11% (lengths differ)
      ARDYYGSGY 88%
      ARDRGYFDY 44%
      TTVGATDY 0% (lengths differ)
    ARDRGYFDV takes position 1
    scoring ARDYYGSSY with ARDRGYFDV
    scoring ARDRGYFDV with TTVGATDY
    scoring ARDRGYFDV with ARDRGYFDY
    ARDRGYFDY is like:
      ARDYYGSSY 44%
      ARDRGYFDV 88%
      TTVGATDY 0% (lengths differ)

    """
}

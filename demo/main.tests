import system { FakeLog, FakeStdout }

test "the demo reports the tie, the coincidences and what's passed over, and leaves them literal" {
  var stdout = FakeStdout.new()
  code = with Console = edit stdout, Log = FakeLog.new() { main() }
  expect code == 0
  expect stdout.out.utf8_lossy() == """
    Line 8 could be USER or DB_USER.
    Line 3 may not be HOME: it's in the middle of another path.
    Line 6 may not be DB_PORT: the value is a plain number.
    Line 3 still has the value of USER or DB_USER.
    Line 9 still has the value of DB_PORT.

    root = $APP_DIR
    log = $HOME/logs/shop.log
    backup = /mnt/home/ann
    host = $DB_HOST
    db_port = $DB_PORT
    timeout = 5000
    max_rows = 50000
    owner = ann
    socket = /run/db_5000.sock
    banner = Everything is $$5

    """
}

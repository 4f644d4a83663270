import system { FakeLog, FakeStdout }

test "the demo decides each tie, coincidence and passed-over place, until none is left" {
  var stdout = FakeStdout.new()
  code = with Console = edit stdout, Log = FakeLog.new() { main() }
  expect code == 0
  expect stdout.out.utf8_lossy() == """
    Line 8 could be USER or DB_USER.
      Choose DB_USER.
    Line 3 may not be HOME: it's in the middle of another path.
      Turn down HOME.
    Line 6 may not be DB_PORT: the value is a plain number.
      Turn down DB_PORT.
    Line 9 still has the value of DB_PORT.
      Choose DB_PORT.
    Line 3 could be USER or DB_USER.
      Choose USER.
    Nothing is left to check.

    root = $APP_DIR
    log = $HOME/logs/shop.log
    backup = /mnt/home/$USER
    host = $DB_HOST
    db_port = $DB_PORT
    timeout = 5000
    max_rows = 50000
    owner = $DB_USER
    socket = /run/db_$DB_PORT.sock
    banner = Everything is $$5

    """
}

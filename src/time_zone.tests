import keys
import server/scenarios { checkpoint, kill, program_is_running, start }
import ./main { with_server, with_settings, with_upgrade }
import ./scenes { admin, test_keys }

with scenarios
with Keys, keys.KeyChecks = test_keys()

test "a copy with another offset refuses to start, and names both" {
  with_server(() => {
    kill()
    since = checkpoint()
    start(["UTC_OFFSET_HOURS=-4"])
    expect not program_is_running() and since.exit_codes() == [2]
    expect since.was_logged("it's -4, but this database's is -3")
      and not since.was_logged("listening")

    start(["UTC_OFFSET_HOURS=-3"])
    expect admin().get("/companies").status() == 200
  })
}

test "the default offset is refused too, if the database has another" {
  with_settings(["UTC_OFFSET_HOURS=-4"], () => {
    since = checkpoint()
    start(["UTC_OFFSET_HOURS="])
    expect since.exit_codes() == [0, 2] and since.was_logged("it's -3, but this database's is -4")
  })
}

type Hours = Int where -12 <= it <= 14

test "an existing database is only ever served with the offset of its next start" (
  first: Hours,
  later: [Hours; 2],
) {
  set_time_limit(120s)
  with_upgrade("insert into company (name) values ('Real')", ["UTC_OFFSET_HOURS={first}"], () => {
    for hours in [later[0], later[0], first, later[1], first] {
      since = checkpoint()
      start(["UTC_OFFSET_HOURS={hours}"])
      expect since.exit_codes().has(2) == (hours != first)
      expect program_is_running() == (hours == first)
    }
  })
}

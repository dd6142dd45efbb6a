import keys
import server/scenarios { checkpoint, kill, program_is_running, start }
import ./main { with_server }
import ./scenes { admin, test_keys }

with scenarios
with Keys, keys.KeyChecks = test_keys()

test "a copy with another offset refuses to start, and names both" {
  with_server(() => {
    kill()
    since = checkpoint()
    start(["UTC_OFFSET_HOURS=-4"])
    expect not program_is_running() and since.exit_codes() == [2]
    expect since.was_logged("it's -4, but this database's is -3")
      and not since.was_logged("listening")

    start(["UTC_OFFSET_HOURS=-3"])
    expect admin().get("/companies").status() == 200
  })
}

// Which pipeline each minute gets, as the real main is started with one file or another.
import server/scenarios { checkpoint, kill, start }
import ./main
import ./scenes { ask, day_at, submit, tally, tally_port }

with scenarios

const query_port = 8090

const flags =
  "--pipeline chat.txt --tallies 127.0.0.1:{tally_port} --queries 127.0.0.1:{query_port}"

table File | text: Str {
  long     | "gateway: g1\nfilter: f1\npush: p1\n"
  short    | "gateway: g1\npush: p1\n"
}

fn with_new_folder(scenario: fn()) {
  scenarios.run(main.main, autostart: false, settings: flags.words().list(), scenario)
}

fn start_with(file: File) {
  scenarios.write_file("chat.txt", file.text)
  start([])
}

type Obstacle = query_port_in_use | tally_port_in_use

// The server has to be stopped already.
fn fail_to_start(file: File, obstacle: Obstacle) {
  match obstacle {
    :query_port_in_use => scenarios.listen_at("squatter", query_port)
    :tally_port_in_use => scenarios.udp_listen_at("squatter", tally_port)
  }

  scenarios.write_file("chat.txt", file.text)
  expect scenarios.run_command(flags).exit_code == 1
  scenarios.close("squatter")
}

fn problems_in(minute: Str) -> Text { ask("PROBLEMS {day_at(minute)} {day_at(minute)}") }

// The filter drops 102, and passes 101 on.
fn submit_filtered_traffic(minute: Str, at: Str) {
  (last, taken_at) = ("{minute}:30", "{at}:00")
  submit(tally("gateway g1", [101, 102], [101, 102], minute: minute, last: last, at: taken_at))
  submit(
    tally("filter f1", [101, 102], [101], dropped: [102], minute: minute, last: last, at: taken_at)
  )
  submit(tally("push p1", [101], [101], minute: minute, last: last, at: taken_at))
}

// ## Starts that fail

test "a start that finds a port in use doesn't change the pipeline" {
  obstacle = each(Obstacle.all)
  with_new_folder(() => {
    start_with(:long)
    scenarios.send_sigterm()
    scenarios.wait(30s)
    fail_to_start(:short, obstacle)
    scenarios.wait(2m + 30s)
    start_with(:long)
    scenarios.wait(2m)
    submit_filtered_traffic("09:01", at: "09:04")
    expect problems_in("09:01") == "END"
  })
}

test "a first start that finds a port in use doesn't give the past its pipeline" {
  obstacle = each(Obstacle.all)
  with_new_folder(() => {
    fail_to_start(:short, obstacle)
    start_with(:long)
    submit_filtered_traffic("08:30", at: "08:33")
    expect problems_in("08:30") == "END"
  })
}

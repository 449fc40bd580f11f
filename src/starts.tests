// What starts of the real main, and moves of its clock, do to each minute's pipeline and expiry.
import tasks
import server/scenarios { checkpoint, kill, start }
import ./main
import ./minutes { Minute }
import ./scenes {
  ask, ask_minute, ask_problems, ask_summary, day_at, flags, problems, query_port, restart_with,
  send, submit, submit_all_but_102, submit_upstream, tally, tally_port, three_stages, two_stages,
  with_server,
}

with scenarios

table File | text: Str {
  long     | "gateway: g1\nfilter: f1\npush: p1\n"
  short    | "gateway: g1\npush: p1\n"
}

fn with_new_folder(scenario: fn()) {
  scenarios.run(main.main, autostart: false, settings: flags.words().list(), scenario)
}

fn start_with(file: File) {
  scenarios.write_file("chat.txt", file.text)
  start([])
}

table Obstacle      | exit_code: Int {
  query_port_in_use | 1
  tally_port_in_use | 1
  data_in_use       | 3
  bad_option        | 2
}

// The server has to be stopped, unless it's what is using the data.
fn fail_to_start(file: File, obstacle: Obstacle) {
  if obstacle is :query_port_in_use { scenarios.listen_at("squatter", query_port) }
  if obstacle is :tally_port_in_use { scenarios.udp_listen_at("squatter", tally_port) }

  scenarios.write_file("chat.txt", file.text)
  arguments = if obstacle is :bad_option { "{flags} --keep 0s" } else { flags }
  expect scenarios.run_command(arguments).exit_code == obstacle.exit_code
  if obstacle is :query_port_in_use | :tally_port_in_use { scenarios.close("squatter") }
}

// The filter drops 102, and passes 101 on.
fn submit_filtered_traffic(minute: Str, at: Str) {
  submit(tally("gateway g1", [101, 102], minute: minute, at: at))
  submit(tally("filter f1", [101, 102], [101], dropped: [102], minute: minute, at: at))
  submit(tally("push p1", [101], minute: minute, at: at))
}

// ## Edits

test "a new pipeline leaves the minute that's under way alone" {
  with_server(three_stages, () => {
    scenarios.write_file("chat.txt", "mail: m1\n")
    start([])
    scenarios.wait(1m)
    expect ask_minute("09:00").starts_with("gateway counted ")
    expect ask_minute("09:01").starts_with("mail counted ")
  })
}

test "taking a stage and a sender out of the pipeline doesn't change the past" {
  with_server(three_stages, () => {
    submit_upstream()
    submit(tally("push p1", [1, 3, 3, 3]))
    before = ask_minute()

    scenarios.write_file("chat.txt", "gateway: g1\npush: p1\n")
    start([])
    scenarios.wait(1m)
    expect ask_minute() == before
    expect ask_problems("09:01")
      == problems(["* waiting gateway/g1=missing push/p1=missing"], "09:01")
  })
}

test "a summary across an edit has the stages in the order that they first appear" {
  with_server(File.short.text, () => {
    start_with(:long)
    scenarios.wait(1m)
    expect ask_summary("09:00", "09:01") == """
      gateway in=0 lost=0 doubled=0 minutes=2 waiting=2 mismatched=0 late=0 worst_delay=0s
      push in=0 lost=0 doubled=0 minutes=2 waiting=2 mismatched=0 late=0 worst_delay=0s
      filter in=0 lost=0 doubled=0 minutes=1 waiting=1 mismatched=0 late=0 worst_delay=0s
      END
      """
  })
}

// ## Starts that fail

test "the server doesn't start with a bad pipeline" {
  scenarios.run(main.main, autostart: false, files: [("bad.txt", "gateway: g1\npush\n")], () => {
    since = checkpoint()
    expect scenarios.run_command("--pipeline bad.txt --tallies :8125 --queries :8090").exit_code
      == 2
    expect since.was_logged("line 2: expected STAGE: SENDER...")
  })
}

test "the server doesn't start with --silence 0s" {
  scenarios.run(main.main, autostart: false, files: [("chat.txt", "push:\n")], () => {
    since = checkpoint()
    expect scenarios.run_command("{flags} --silence 0s").exit_code == 2
    expect since.was_logged("--silence must be more than 0s")
  })
}

test "a start that finds a port in use doesn't change the pipeline" {
  obstacle = each(Obstacle.query_port_in_use, :tally_port_in_use)
  with_new_folder(() => {
    start_with(:long)
    scenarios.send_sigterm()
    scenarios.wait(30s)
    fail_to_start(:short, obstacle)
    scenarios.wait(2m + 30s)
    start_with(:long)
    scenarios.wait(2m)
    submit_filtered_traffic("09:01", at: "09:04:00")
    expect ask_problems("09:01") == "END"
  })
}

test "a first start that finds a port in use doesn't give the past its pipeline" {
  obstacle = each(Obstacle.query_port_in_use, :tally_port_in_use)
  with_new_folder(() => {
    fail_to_start(:short, obstacle)
    start_with(:long)
    submit_filtered_traffic("08:30", at: "08:33:00")
    expect ask_problems("08:30") == "END"
  })
}

// Until then, a new folder has no pipeline at all.
test "nothing is answered until the file has been saved" {
  with_new_folder(() => {
    fail_to_start(:short, :tally_port_in_use)
    scenarios.write_file("chat.txt", File.long.text)
    scenarios.set_disk_fault(:slow(1s))
    _ = scenarios.start_command(flags)
    scenarios.udp_connect_to("service", tally_port)
    _ = tasks.all(
      () => expect first_answer("team", "MINUTE {day_at("08:30")}\n").contains("filter counted "),
      () => expect first_answer("service", tally("filter f1", [])).starts_with("OK "),
    )
  })
}

fn first_answer(client: Str, request: Str) -> Text {
  loop {
    answer = scenarios.write_bytes(client, request, 100ms).bytes().utf8_lossy()
    if not answer.is_empty() { return answer }
    scenarios.wait(100ms)
  }
}

test "the server exits with 1 if it can't save its file" {
  with_new_folder(() => {
    start_with(:long)
    scenarios.send_sigterm()
    scenarios.write_file("chat.txt", File.short.text)
    scenarios.set_disk_fault(:full)
    result = scenarios.run_command(flags)
    expect result.exit_code == 1 and result.stdout.is_empty()
    expect result.stderr.contains("can't save the pipeline")
  })
}

test "a server whose file is unchanged starts on a full disk, and answers queries" {
  with_new_folder(() => {
    start_with(:long)
    submit_filtered_traffic("08:30", at: "08:33:00")
    kill()
    scenarios.set_disk_fault(:full)
    start([])
    expect ask_problems("08:30") == "END"
  })
}

// ## Clocks that are put back

fn expect_only_the_later_minute_to_have_the_filter() {
  submit_filtered_traffic("09:10", at: "09:13:00")
  expect ask_problems("09:10") == "END" and ask_problems("08:30") == "END"
  expect send(tally("filter f1", [101])).starts_with("ERR unknown_stage ")
}

test "an edit applies soon after a clock that was ahead at startup is put right" {
  with_new_folder(() => {
    start_with(:short)
    for who in ["gateway g1", "push p1"] { submit(tally(who, [101])) }

    kill()
    scenarios.move_clock(8h)
    start_with(:long)
    scenarios.wait(5s)
    scenarios.move_clock(-8h)
    scenarios.wait(15m)
    expect_only_the_later_minute_to_have_the_filter()

    scenarios.move_clock(-5h)
    scenarios.wait(2m)
    scenarios.move_clock(5h)
    expect_only_the_later_minute_to_have_the_filter()

    kill()
    start([])
    expect_only_the_later_minute_to_have_the_filter()
  })
}

test "an edit that couldn't be saved when the clock was put right applies once it can be" {
  with_new_folder(() => {
    start_with(:short)
    scenarios.move_clock(8h)
    start_with(:long)
    scenarios.set_disk_fault(:full)
    scenarios.move_clock(-8h)
    scenarios.wait(1m + 30s)
    scenarios.set_disk_fault(:ok)
    scenarios.wait(1m)
    expect not ask_problems("09:01").contains(" filter/f1=missing ")
    expect ask_problems("09:02").contains(" filter/f1=missing ")
  })
}

test "a tally that races the clock's being put right keeps the pipeline that accepted it" {
  with_new_folder(() => {
    start_with(:long)
    scenarios.move_clock(8h)
    start_with(:short)
    scenarios.wait(55s)
    early = tally("filter f1", [], minute: "09:01", last: "08:20:00", at: "09:00:55")
    reply = simulate(only: [], () => {
      scenarios.move_clock(-8h)
      scenarios.wait(each(0s, 500ms, 900ms, 2s))
      send(early)
    })

    scenarios.wait(2m)
    expect reply.starts_with("OK ") or reply.starts_with("ERR unknown_stage ")
    expect ask_minute("09:01").contains("filter counted ") == reply.starts_with("OK ")
    expect not ask_minute("09:02").contains("filter counted ")
  })
}

// Without fanout, its two copies would look like duplicates.
test "starting with a clock that's behind doesn't give the past a later pipeline" {
  with_server(three_stages, () => {
    submit_upstream()
    submit(tally("push p1", [1, 3, 3, 3]))
    scenarios.write_file("chat.txt", "gateway: g1 g2\npush: p1\n")
    start([])
    scenarios.wait(2m)

    error = each(1h, 24h * 365 * 50)
    kill()
    scenarios.move_clock(-error)
    since = checkpoint()
    start([])
    expect since.was_logged("so the pipeline applies from 2027-03-01T08:31:00")
    scenarios.move_clock(error)
    expect ask_problems() == "END"
    expect ask_problems("09:01")
      == problems(["* waiting gateway/g1=missing gateway/g2=missing push/p1=missing"], "09:01")
  })
}

// ## Clocks that leap ahead, and come back

// p2 delivered 102, and has been shut down since. The listed senders go on resending.
test "a minute that was removed stays expired, if --keep is raised or the clock is put back" {
  is_clock_wrong = each(false, true)
  with_server(two_stages, () => {
    submit_all_but_102()
    submit(tally("push p2", [102]))
    if is_clock_wrong { scenarios.move_clock(48h) } else { restart_with("--keep 10m") }
    scenarios.wait(61s)
    if is_clock_wrong { scenarios.move_clock(-48h) } else { restart_with("--keep 24h") }

    replies = [send(tally("gateway g1", [101, 102])), send(tally("push p1", [101]))]
    expect ask_problems() == "ERR expired"
    expect replies.all(reply => reply.starts_with("ERR expired "))
    submit(tally("push p1", [], minute: "08:31"))
  })
}

test "after a leap of the clock has removed the minute that's under way, the next one works" {
  with_server("gateway: g1\n", () => {
    submit(tally("gateway g1", [], minute: "09:00", last: "08:20:00", at: "09:00:00"))
    scenarios.move_clock(48h)
    scenarios.wait(61s)
    scenarios.move_clock(-48h - 1m)
    expect ask("PROBLEMS") == "END" and ask("SUMMARY") == "END"

    scenarios.wait(4m)
    submit(tally("gateway g1", [1], [], minute: "09:01", at: "09:04:00"))
    expect ask("PROBLEMS").starts_with("2027-03-01T09:01Z gateway inside lost 1 id=1\n")
  })
}

// ## Any history

type FewMinutes = Int where 1 <= it <= 4

type Step =
  | start(File)
  | fail_to_start(File, Obstacle)
  | report(ago: FewMinutes)
  | wait(FewMinutes)
  | put_clock_forward(FewMinutes)
  | put_clock_back(FewMinutes)

type Steps = List<Step> where it.size <= 8

// The minutes that any steps can reach, with the scene's first one in the middle.
const first_minute: Minute = minutes.parse("2027-03-01T08:10Z") else panic("that's a minute")
const minute_count = 100

// What README.md and NOTES.md say of each minute's pipeline.
data Model {
  files: List<File> = [],  // from `first_minute` on, once a start has succeeded
  end_of_reports: Minute = 0,
  running: File? = none,
}

fn current_minute() -> Minute { checkpoint().at / 60_000 }

fn Model.apply(edit self, file: File) {
  @files.grow_to(minute_count, file)
  for minute in max(current_minute() + 1, @end_of_reports)..first_minute + minute_count {
    @files[minute - first_minute] = file
  }
}

fn Model.follow(edit self, step: Step) {
  match step {
    :start(file) => {
      start_with(file)
      @apply(file)
      @running = file
    }
    :fail_to_start(file, :data_in_use) => if @running is not none {
      fail_to_start(file, :data_in_use)
    }
    :fail_to_start(file, obstacle) => {
      if @running.take() is not none { kill() }
      fail_to_start(file, obstacle)
    }
    :report(ago) => if @running is not none {
      minute = current_minute() - ago
      time = minutes.text(minute)[11..16]
      submit(tally("gateway g1", [], minute: time, last: "08:20:00", at: "08:20:00"))
      @end_of_reports = max(@end_of_reports, minute + 1)
    }
    :wait(count) => scenarios.wait(1m * count)
    :put_clock_forward(count) => scenarios.move_clock(1m * count)
    :put_clock_back(count) => {
      scenarios.move_clock(-1m * count)
      scenarios.wait(2s)
      if @running is some(file) { @apply(file) }
    }
  }
}

// Every minute is waiting for its filter, if it has one.
fn files_in_force() -> List<File> {
  scenarios.move_clock(2h)
  span = "{minutes.text(first_minute)} {minutes.text(first_minute + minute_count - 1)}"
  ask("PROBLEMS {span}")
    .lines()
    .filter(line => line != "END")
    .map(line => if line.contains(" filter/f1=") { File.long } else { :short })
}

fn expect_the_models_files(steps: [Step], last: File) {
  with_new_folder(() => {
    var model = Model {}
    for step in steps { model.follow(step) }

    if model.running is none { model.follow(:start(last)) }
    expect files_in_force() == model.files
  })
}

test "each minute has the pipeline that the starts and the clock gave it" (
  steps: Steps,
  last: File,
) {
  expect_the_models_files(steps, last)
}

// Few of those histories have an edit and then a clock that goes back, so these all do.
test "putting the clock back is like starting again, whatever has happened since an edit" (
  steps: Steps,
  back: FewMinutes,
) {
  edit_file: List<Step> = [:start(:short), :start(:long)]
  expect_the_models_files(edit_file + steps + [:put_clock_back(back)], :long)
}

// The store's own time stands still through a step of up to a minute.
test "so is putting it back by a few seconds, into the minute before" {
  with_new_folder(() => {
    start_with(:short)
    scenarios.wait(65s)
    start_with(:long)
    scenarios.move_clock(-20s)
    scenarios.wait(20s)
    expect ask_problems("09:01").contains(" filter/f1=missing ")
  })
}

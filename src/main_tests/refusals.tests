// The arguments and the folders that a run refuses.
import tasks
import server/scenarios { Peers, read_file_bytes, run_command, start_command, wait }
import ./fake_site {
  FakeSite, expect_refusal, salvage, serve_fruit, serve_small_site, site, statuses, with_tool,
}

with scenarios
with Peers = FakeSite {}

test "bad arguments cost no request" {
  with_tool(() => {
    expect salvage(each("", "--budget 1", "--budget 5 --timeout 0s")).exit_code == 2
    expect run_command("forum.example out --budget 5").exit_code == 2
    expect run_command("{site()}/#top out --budget 5").stderr.contains("#fragment")
    expect Peers.paths.is_empty()
  })
}

test "a rescue is only carried on when that's asked for, and from its own start" {
  with_tool(() => {
    serve_fruit()
    _ = salvage("--budget 3")
    expect_refusal("{site()}/ out", "--resume")
    expect_refusal("{site()}/a out --resume", "started from {site()}/,")
  })
}

test "a folder with anything but a whole rescue is refused" {
  with_tool(() => {
    serve_fruit()
    _ = salvage("--budget 3")
    var record = read_file_bytes("out/rescue.record") else panic("every rescue has a record")
    record[record.size / 2] ^= 1
    scenarios.write_file("out/rescue.record", each(record, []))
    expect_refusal("{site()}/ out --resume", "damaged")
    scenarios.remove_file("out/rescue.record")
    expect_refusal(each("{site()}/ out --resume", "{site()}/ out"), "holds no rescue")
  })
}

test "a record that has lost the entries of saved pages is refused" {
  with_tool(() => {
    serve_fruit()
    _ = salvage("--budget 50")
    record = read_file_bytes("out/rescue.record") else panic("every rescue has a record")
    scenarios.write_file("out/rescue.record", record[..record.size / 2])
    expect_refusal("{site()}/ out --resume", "damaged")
  })
}

test "of two runs into one folder, one is refused" {
  with_tool(() => {
    serve_small_site()
    codes = tasks.map_index(2, _ => salvage("--budget 50").exit_code)
    expect codes.count(code => code == 0) == 1 and Peers.paths.count(path => path == "/a") == 1
  })
}

test "a folder that another run is using is refused, and that run goes on unharmed" {
  with_tool(() => {
    serve_fruit()
    process = start_command("{site()}/ out --budget 50 --pause 1m")
    wait(90s)
    expect_refusal("{site()}/ out --resume", "another run")
    expect process.wait_for_exit(5m) == 0 and statuses() == ["saved", "saved", "saved", "saved"]
  })
}

import sim
import system { FakeDisk }
import tasks
import server/scenarios { power_loss, run_command }

fn words(text: Str) -> List<List<u8>> { text.words().map(word => copy word.bytes) }

test "counts last from one run to the next" with Fs, Disk, FileInfo, FileControl = FakeDisk.new() {
  expect count_words(words("gull tern gull")) == [1, 1, 2]
  expect count_words(words("gull auk")) == [3, 1]
}

test "a run that fails or crashes counts all its words or none"
    with Fs, Disk, FileInfo, FileControl = FakeDisk.new() {
  _ = count_words(words("gull tern"))
  simulate(() => sim.with_crashes(() => {
    _ = count_words(words("gull tern")) catch _ {}
  }))

  Disk.restart(Sim.below(9))
  counts = count_words(words("gull tern"))
  expect counts[0] == counts[1] and counts[0] >= 2
}

test "counts survive a power cut, though an earlier run couldn't sync its pages"
    with Fs, Disk, FileInfo, FileControl = FakeDisk.new() {
  _ = count_words(words("gull"))
  Disk.syncs_before_failure = 3  // The folders are synced first.
  expect count_words(words("gull")) fails io.Error { path: "word-counts/pages", .. }

  Disk.syncs_before_failure = none
  expect count_words(words("gull")) == [2]
  Disk.restart(0)
  expect count_words(words("gull")) == [3]
}

test "runs that start together take turns" with Fs, Disk, FileInfo, FileControl = FakeDisk.new() {
  simulate(only: [], () => {
    counts = tasks.map(["gull", "gull", "gull"], text => count_words(words(text))[0])
    expect counts.sorted() == [1, 2, 3]
  })
}

// Runs the command, which has to succeed and give both words the same count.
fn count_pair(pair: Str) -> Int {
  run = run_command(pair)
  counts = run.stdout.lines().filter_map(line => line.cut(' ').1?.to_int())
  expect run.exit_code == 0 and counts.size == 2 and counts[0] == counts[1]
  counts[0]
}

test "whatever fails in one run, the next one's counts survive a power cut" with scenarios {
  // Two long words need a page each.
  size = each(4, 3000)
  pair = "{"a".repeat(size)} {"b".repeat(size)}"
  earlier_runs = each(0..3)
  scenarios.run(main, autostart: false, () => {
    for _ in 0..earlier_runs { _ = count_pair(pair) }
    var is_counted = false
    simulate(() => is_counted = run_command(pair).exit_code == 0)

    count = count_pair(pair)
    expect count == earlier_runs + 2 or not is_counted and count == earlier_runs + 1
    power_loss()
    expect count_pair(pair) == count + 1
  })
}

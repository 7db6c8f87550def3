import sim
import system { FakeDisk }
import tasks

with Fs, Disk, FileInfo, FileControl = FakeDisk.new()

fn words(text: Str) -> List<List<u8>> { text.words().map(word => copy word.bytes) }

test "counts last from one run to the next" {
  expect count_words(words("gull tern gull")) == [1, 1, 2]
  expect count_words(words("gull auk")) == [3, 1]
}

test "a run that fails or crashes counts all its words or none" {
  _ = count_words(words("gull tern"))
  simulate(() => sim.with_crashes(() => {
    _ = count_words(words("gull tern")) catch _ {}
  }))

  Disk.restart(Sim.below(9))
  counts = count_words(words("gull tern"))
  expect counts[0] == counts[1] and counts[0] >= 2
}

test "counts survive a power cut, though an earlier run couldn't sync its pages" {
  _ = count_words(words("gull"))
  Disk.syncs_before_failure = 3  // The folders are synced first.
  expect count_words(words("gull")) fails io.Error { path: "word-counts/pages", .. }

  Disk.syncs_before_failure = none
  expect count_words(words("gull")) == [2]
  Disk.restart(0)
  expect count_words(words("gull")) == [3]
}

test "runs that start together take turns" {
  simulate(only: [], () => {
    counts = tasks.map(["gull", "gull", "gull"], text => count_words(words(text))[0])
    expect counts.sorted() == [1, 2, 3]
  })
}

import labelcheck { Options, Report, Scheme }
import tasks

// A list of 32,768 inputs would fill this by itself.
const little_memory = 256 << 10

fn check_in_little_memory(options: Options) -> Report {
  tasks.isolated(limits: tasks.Limits { memory: little_memory }, () => {
    labelcheck.check(
      Scheme.counts(),
      input => if input == 1_077_777 { "NaN" } else { "1M" },
      options,
    )
  })
}

test "probing every input finds a stray label, in little memory" {
  report = check_in_little_memory(Options { from: 1_000_000, to: 1_400_000, radius: 200_000 })
  expect report.findings.map(finding => finding.run.first) == [1_077_777]
  expect report.probe_count == 400_001
}

test "memory doesn't grow with the probes, however they're asked for" (
  from: i32,
  radius: u16,
  offsets: [u16; 4],
) {
  landmarks = offsets.map(offset => Int(from) + offset)
  to = Int(from) + 65_535
  options = Options { from, to, radius: each(Int(radius), 1 << 56), landmarks }
  report = check_in_little_memory(options)
  expect report.is_finished()
  expect options.radius < 32_767 or report.probe_count == 65_536
}

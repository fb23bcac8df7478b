import exec { FakeExec, FakeStreams, Script, ScriptStep, Scripts }
import sim

with Exec, Scripts = FakeExec.new(), Net = FakeStreams.new()

// Every reader plays these steps.
fn drive_with(steps: [ScriptStep]) -> Drive {
  Exec.register("/proc/self/exe", Script { steps })
  Drive.new("drive", "to", timeout: 10s)
}

test "a reader that says nothing is abandoned in time, and replaced" {
  sim.set_max_delay(0ms)
  var drive = drive_with([:sleep(1h)])
  began = Clock.monotonic()
  for _ in 0..2 {
    drive.send(:list(""))
    expect drive.next_reply(() => true) == :failed(:hung)
  }

  expect Clock.monotonic() - began == 20s and Exec.calls.size == 2
}

test "a wait can be cut short" {
  var drive = drive_with([:sleep(1h)])
  drive.send(:list(""))
  expect drive.next_reply(() => false) == :failed(:interrupted) and drive.reader is none
}

test "a reader that dies, or talks nonsense, is a failure like any other" {
  var drive = drive_with([:stdout(each("", "\0\0\0\u{9}cut", "\0\0\0\u{3}bad"))])
  drive.send(:list(""))
  expect drive.next_reply(() => true) == stopped() and drive.reader is none
}

test "a drive is absent once it has ignored several probes" {
  var drive = drive_with([:sleep(1h)])
  expect drive.probe(() => true) fails Absent { trouble: :hung }
  expect Exec.calls.size == 5
}

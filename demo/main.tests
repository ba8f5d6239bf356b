import system { FakeLog, FakeStdout }

test "the demo opens each speaker, and reports both faults" {
  var stdout = FakeStdout.new()
  code = with Console = edit stdout, Log = FakeLog.new() { main() }
  expect code == 0
  expect stdout.out.utf8_lossy().trim() == """
    Mixed 12.0 s.
    Helena   ··█████████████▃····························███████████·····
    Otavio   ██·············████████▆▆▆▆▆▆▆▆▃····························
    Bia      ·······················▆▆▆▆▆▆▆▆██████··················█████
    Nando    ····························································
    Celeste  ····························································
    Rui      ·····································███████▃···············
    Nando's microphone is silent from 2.0 s to 4.5 s.
    Celeste's microphone is noisy from 5.1 s to 12.0 s.
    """
}

// The time that has really passed. A test's timers are never late, so this is a port, through
// which a test can play a device that's busy or asleep.

pub port Stopwatch {
  ms() -> Int
}

pub data BrowserStopwatch {}

pub BrowserStopwatch is Stopwatch {
  fn ms(self) -> Int { Clock.monotonic_micros() / 1000 }
}

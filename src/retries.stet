// How long to wait after a failure.
import backoff

const first_wait = 1s
const longest_wait = 1m

// `failures` is the number in a row.
pub fn wait_after(failures: Int) -> Duration {
  // The waits double from a second to a minute.
  claim if 1 <= failures <= 6 { result.ms() == 1000 << (failures - 1) }
  claim if failures > 6 { result == 1m }

  backoff.delay_after(failures, first_wait, longest_wait)
}

expect [1, 2, 3, 6, 7, 1000].map(failures => wait_after(failures)) == [1s, 2s, 4s, 32s, 1m, 1m]

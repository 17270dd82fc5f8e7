// How the benchmarks print a time.
pub fn ms(time: Duration) -> Text { "{(time.float_seconds() * 1000.0).to_fixed(2)} ms" }

// The rules advance in equal ticks, so the parade is the same at any frame rate.
pub const ticks_per_second = 120
pub const tick_seconds = 1.0 / F64(ticks_per_second)

// A round is timed in tenths of a second.
pub const ticks_per_tenth = ticks_per_second / 10

pub fn in_seconds(tenths: Int) -> Text { "{tenths / 10}.{tenths % 10} s" }

expect [0, 9, 545, 610].map(in_seconds) == ["0.0 s", "0.9 s", "54.5 s", "61.0 s"]

// The rules advance in equal ticks, so the parade is the same at any frame rate.
pub const ticks_per_second = 120
pub const tick_seconds = 1.0 / F64(ticks_per_second)

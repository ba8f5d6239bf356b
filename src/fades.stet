// How long a microphone takes to open and to close, whether that's for its actor or for fill.

pub const fade_in = 40ms
pub const fade_out = 100ms

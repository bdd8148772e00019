// The failure for any input that can't be used. Its message is ready to show.
pub data Refusal { message: Text }

// Says where the trouble is, such as a file, a line or a marking, and then what it is.
pub fn Refusal.new(place: Str, reason: Str) -> Refusal { Refusal { message: "{place}: {reason}" } }

pub fn Refusal.of_value(value: Str, reason: Str) -> Refusal { Refusal("\"{value}\"", reason) }

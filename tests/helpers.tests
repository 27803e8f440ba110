import triangle { Refusal }

pub fn refusal_of(call: fn() fails Refusal) -> Refusal? {
  call() catch refusal { return refusal }
  none
}

pub fn message_of(call: fn() fails Refusal) -> Text {
  if refusal_of(call) is some(refusal) { "{refusal}" } else { "not refused" }
}

// The calls that a push or an undo makes of a gateway. http_gateway.stet provides them.

// A provider does its own pacing and retries, so any other answer means that it has given up.
pub port Gateway {
  read_image(device: Str) within forever -> image(List<u8>) | failed(reason: Text)
  write_page(device: Str, index: Int, bytes: [u8]) within forever -> acknowledged | gave_up(GaveUp)
}

pub type GaveUp =
  | refused(reason: Text)  // The gateway turned down every try, so it isn't holding one.
  | failed(reason: Text)   // A try may have been carried out, or may be yet.

pub fn GaveUp.reason(self) -> Str {
  match self {
    :refused(reason) | :failed(reason) => reason
  }
}

// The reason that's given for a call that ends with no answer from its provider.
pub const interrupted = "the call was interrupted"

// The calls that a push or an undo makes of a gateway. http_gateway.stet provides them.

// A provider does its own pacing and retries, so `:failed` means that it has given up. So does
// `:refused`, where the gateway also turned down every try, and so isn't holding one.
pub port Gateway {
  read_image(device: Str) within forever -> image(List<u8>) | failed(reason: Text)
  write_page(device: Str, index: Int, bytes: [u8]) within forever
    -> acknowledged | refused(reason: Text) | failed(reason: Text)
}

// The reason that's given for a call that ends with no answer from its provider.
pub const interrupted = "the call was interrupted"

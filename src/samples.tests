// Guides that the tests share.
const washer_bytes: [u8] = embed "../examples/washer.json"

pub fn washer_json() -> Text { washer_bytes.utf8_lossy() }

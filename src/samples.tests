// Treaties that several modules' tests share.
import ./treaty { Treaty }

const herring_bytes: [u8] = embed "../examples/herring.json"

pub fn herring_text() -> Text { herring_bytes.utf8_lossy() }

pub fn herring() -> Treaty { treaty.parse(herring_bytes) }

// What the tests play with.
import json
import ./grammar { Grammar }

const swahili_bytes: [u8] = embed "../examples/swahili.json"

pub fn swahili_json() -> Text { swahili_bytes.utf8_lossy() }

pub fn swahili() -> Grammar { json.decode<Grammar>(swahili_bytes) }

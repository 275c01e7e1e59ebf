// Rules for the other tests to start from.
import json
import ./rulebook { Rules }

pub const sample_json: [u8] = embed "../rules/sample.json"

pub fn sample_rules() -> Rules { json.decode_strict<Rules>(sample_json) }

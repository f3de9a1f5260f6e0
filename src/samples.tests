// The sample restaurant that the tests share.
import json
import ./chain { Rules }

pub const rules_json: [u8] = embed "../examples/rules.json"

pub fn rules() -> Rules { json.decode_strict<Rules>(rules_json) }

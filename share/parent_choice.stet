// What a plant's form sends for a parent that nobody knows, in place of a plant's id.
pub const unknown_parent = "unknown"

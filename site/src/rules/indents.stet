// How far lists and quotations are set in, as CSS lengths. The preview and the exported rules both
// take them from here, so that their lines break in the same places.

pub const item: Literal = "1.6em"

// A quotation has a bar, and then this much space.
pub const quote: Literal = "1em"
pub const quote_bar: Literal = "3px"

// How much one reply may list.

// The most items in a page of NOTICES, REPORT, HOLDS or TRACE, and the most held events in a
// status.
pub const max_items = 100

// A page of READ, FIND or TRACE ends with the event that takes it past about this many bytes.
pub const max_bytes = 128 << 10

// Other writers wait for a change, and it keeps the rows that it edits in memory. So long work is
// cut into batches, each of which is a change of its own.

// Whether a batch came to the end of the work, or another is needed.
pub type Progress = finished | unfinished

// A batch's weight is roughly the bytes that it has read or written. That depends on what other
// consumers were sent, so it mustn't decide where a notice or a page ends.
const max_weight = 2_000_000
const field_weight = 100
const row_weight = 2_000

pub type Batch { weight: Int = 0 }

pub fn Batch.new() -> Batch { Batch {} }

pub fn Batch.is_full(self) -> Bool { @weight >= max_weight }

pub fn Batch.add_bytes(edit self, count: Int) { @weight += count }
pub fn Batch.add_fields(edit self, count: Int) { @weight += count * field_weight }
pub fn Batch.add_rows(edit self, count: Int) { @weight += count * row_weight }

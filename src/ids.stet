// How records and definitions are referred to.

// These are positions in the database's lists of definitions.
pub type TypeIndex = Size
pub type ChainIndex = Size

// The old systems' database key. Numbers rise in the order that records are stored, so ids sort by
// type, and then by age.
pub data RecordId { type_index: TypeIndex, number: Int }
pub RecordId is Ordered

pub type Direction = forward | backward

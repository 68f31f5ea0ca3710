// The bounds that keep the library's sums from overflowing. They come from Stet's own types, and no
// real hair comes near them.

// The most that a harshness, a damage limit or a segment's damage can be, since each is a Size.
pub const max_damage = Size.largest()

// The most that a count of applications, lightenings or layers can be, since each is a Size. None
// gets there, because a lock keeps a record of each treatment, and no list is that long.
pub const max_count = Size.largest()

// The furthest from the root that a position can be, since it's a Size too.
pub const max_position = Size.largest()

// The picture's measurements that more than one module relies on, in pixels. timeline.stet makes
// room for each of these shapes, figure.stet places it, and svg.stet draws it.

// A name's plate, whose middle is on its row's level.
pub const label_height = 18

// A bend lies between these two distances above its row's level, so that it ends at a label's top.
pub const bend_start = 42
pub const bend_end = label_height / 2

// A bracket reaches this far above the earlier date's level, and this far below the later date's.
pub const frame_above = 30
pub const frame_below = 18

// A bracket's outline turns in by this much at each corner, and its number stands in the first.
pub const hook_length = 14
expect hook_length + label_height / 2 < frame_above and label_height / 2 < frame_below

// Between two shelves lie the upper one's dotted ends, and a rule that's this far above the lower.
pub const shelf_gap = 44
pub const onward_length = 14
pub const rule_rise = 12
expect onward_length + rule_rise < shelf_gap

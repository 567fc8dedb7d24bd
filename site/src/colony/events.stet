// What has just happened. The picture raises dust from these, and the page reports some of them.
import shading { Vec2 }

// `joined` is a meeting of two separate burrows, and `met` is a shortcut within one. A crew is
// `fooled` when it digs all the way to a sound and finds nobody.
pub type What = kicked | packed | silted | found | thumped | tapped | joined | met | fooled | born

pub data Event { what: What, at: Vec2, time: F64 }

// An event is forgotten after this many seconds.
pub const memory = 4.0

// What has just happened. The picture raises dust from these, and the page reports some of them.
import shading { Vec2 }

pub type What = kicked | found

pub data Event { what: What, at: Vec2, time: F64 }

// An event is forgotten after this many seconds.
pub const memory = 4.0

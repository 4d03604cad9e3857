// Spaces items along a run as evenly as possible, around obstacles.

pub module

import ./engine/layout
import ./engine/request

pub type Distance = request.Distance
pub type Limits = request.Limits
pub type Stretch = request.Stretch
pub type Request = request.Request
pub type Layout = layout.Layout

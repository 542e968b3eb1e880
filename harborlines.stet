// Tells a small chart plotter which strings of lobster traps a new string would cross.

pub module

import ./index/geometry

pub type Point = geometry.Point
pub type Segment = geometry.Segment

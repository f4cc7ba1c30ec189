// Covers a long winding path with few fixed-size pages at one scale.

pub module

import ./src/frame
import ./src/geometry

pub type Point = geometry.Point
pub type Dimensions = geometry.Dimensions
pub type Frame = frame.Frame

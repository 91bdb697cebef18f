// Welds, subtracts and offsets closed outlines on an integer grid, for a laser cutter.

pub module

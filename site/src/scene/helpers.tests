// Widths divided by heights, from the frame beside an inquiry in a square window to that of a phone
// on its side with the browser's bars showing.
pub const frame_shapes = [0.7, 1.15, 1.5, 2.0, 2.5, 3.5]

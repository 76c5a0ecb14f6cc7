import viewport

// A narrower window has no room for 16 pads in a row, or for the map's long rows. So the grid is
// folded, with the bar's second half under its first, and the map has fewer tiles in a row.
pub live is_narrow = viewport.width < 744

// Where the grid lies on the pond's canvas.

// The share of the canvas's width that lies outside the grid, on each side.
pub const bank_share = 0.065

// The canvas's width, in cells.
pub fn canvas_cells(side: Int) -> F64 { F64(side) / (1.0 - 2.0 * bank_share) }

// The distance from the canvas's edge to the grid, in cells.
pub fn bank_cells(side: Int) -> F64 { canvas_cells(side) * bank_share }

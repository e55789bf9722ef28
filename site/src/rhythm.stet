// Motions that repeat for as long as the page is on show. An F32 is too coarse to time them after a
// day or so. So their clocks are F64s, and only the part of a turn that's left over becomes an F32.
import math { tau }

// How far through its latest turn something is, from 0 to 1.
pub fn cycle(turns: F64) -> F32 { F32(turns.floor_mod(1)) }

// The same angle, less its whole turns.
pub fn phase(radians: F64) -> F32 { F32(radians.floor_mod(tau)) }

expect cycle(1e9 + 0.25) == 0.25
expect (phase(1e9 * tau + 1) - 1).abs() < 1e-5

// The night runs from midnight until dawn, in turns of ten minutes.

pub const dawn = 36

pub type Turn = Int where 0 <= it <= dawn

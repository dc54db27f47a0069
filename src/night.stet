// The night runs from midnight until dawn, in turns of ten minutes.

pub const dawn = 36

pub type Turn = Int where 0 <= it <= dawn

pub fn clock(turn: Turn) -> Text { "{(turn / 6).zero_pad(2)}:{turn % 6}0" }

pub fn turns(count: Int) -> Text { count.with_noun("turn", "turns") }

expect clock(0) == "00:00" and clock(11) == "01:50" and clock(dawn) == "06:00"

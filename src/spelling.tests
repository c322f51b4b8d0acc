expect ["Amr", "ع", "7", "٧", "\u{200f}م.", "(x)"].all(name => can_be_seen(name))
expect not can_be_seen(" .-_\u{0}\u{301}\u{64e}\u{115f}\u{200f}\u{2800}\u{3164}\u{ffa0}\u{13441}")

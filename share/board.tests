// Other tests write squares and moves with these, as in "c3" and "b1c3".
pub fn square(name: Str) -> Square {
  Square { file: Int(name[0] - 'a'), rank: Int(name[1] - '1') }
}

pub fn move(names: Str) -> Move { Move { from: square(names[..2]), to: square(names[2..]) } }

expect Square { file: 0, rank: 0 }.name() == "a1"
expect Square { file: 7, rank: 2 }.name() == "h3"

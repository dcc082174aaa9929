// What every script uses.

pub data WrongAnswer { figure: Text }

pub const million = 1_000_000

import ./island { Square }

pub fn at(name: Str) -> Square { Square.from_name(name) else panic("not a square") }

import ./island { Square }
import ./tortoises { Herd, Tortoise }

pub fn at(name: Str) -> Square { Square.from_name(name) else panic("not a square") }

// Each tortoise is named after its burrow.
pub fn herd_at(burrows: [Str]) -> Herd { Herd(burrows.map(name => Tortoise(name, at(name)))) }

// Addresses, and their order around the circle. The token goes up, and wraps around at the top.

pub type Address = u8 where it < everyone

// A message to this address is for all stations.
pub const everyone: u8 = 255

// How many steps the token takes from one address to another, if every address has a station.
pub fn distance(from: Address, to: Address) -> u8 { to -% from }

// Whether the token would pass over an address. From a station to itself is the whole way around.
pub fn is_between(from: Address, address: Address, to: Address) -> Bool {
  claim result == if from < to { from < address < to } else { address > from or address < to }

  address != from and distance(from, address) <= addresses_between(from, to)
}

pub fn addresses_between(from: Address, to: Address) -> u8 { distance(from, to) -% 1 }

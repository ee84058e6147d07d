// The numbers of common record types. A record may have any other number too.

pub module

pub const a: u16 = 1
pub const ns: u16 = 2
pub const cname: u16 = 5
pub const soa: u16 = 6
pub const ptr: u16 = 12
pub const mx: u16 = 15
pub const txt: u16 = 16
pub const sig: u16 = 24
pub const aaaa: u16 = 28
pub const srv: u16 = 33
pub const naptr: u16 = 35
pub const dname: u16 = 39
pub const opt: u16 = 41
pub const rrsig: u16 = 46
pub const tkey: u16 = 249
pub const tsig: u16 = 250

// A zone is the market within which riders and drivers are matched.
import ./geo { Area }

const name_bytes = ascii_set("abcdefghijklmnopqrstuvwxyz0123456789-")

pub type ZoneName = Text
  where 1 <= it.size <= 40 and it.bytes.all(byte => name_bytes.has(byte)),
    "must be 1 to 40 lower-case letters, digits or hyphens"

pub type Speed = Int where 1 <= it <= 200
pub type PickupLimit = Int where 1 <= it <= 3_600

pub data Zone { area: Area, speed_kmh: Speed, max_pickup_seconds: PickupLimit }

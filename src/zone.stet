// A zone is the market within which riders and drivers are matched.
import ./geo { Area }
import ./matching { Seconds }

const name_bytes = ascii_set("abcdefghijklmnopqrstuvwxyz0123456789-")

pub type ZoneName = Text
  where 1 <= it.size <= 40 and it.bytes.all(byte => name_bytes.has(byte)),
    "must be 1 to 40 lower-case letters, digits or hyphens"

pub type Speed = Int where 1 <= it <= 200
pub type PickupLimit = Int where 1 <= it <= matching.max_seconds

pub data Zone { area: Area, speed_kmh: Speed, max_pickup_seconds: PickupLimit }

// How long a pickup from that far away would take, or none if it's over the zone's limit.
pub fn Zone.pickup_seconds(self, meters: F64) -> Seconds? {
  seconds = (meters * 3.6 / F64(@speed_kmh)).round()
  u16(try seconds.to_int(0, @max_pickup_seconds))
}

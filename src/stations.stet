// The places that keep parcels.
import ./names { Name }

pub type Kind = depot | van | inspection

pub data Registration { name: Name, kind: Kind }

// Every step of every parcel names a station, so they all share one copy.
pub type Station = Frozen<Registration>

// One shipment's record.
import server/store
import ./target { Target }

pub type Shipment { pub readonly target: Target }

pub Shipment is store.Row

pub fn Shipment.new(take target: Target) -> Shipment { Shipment { target } }

// An order as it's being filled. Every change to one is a method here.
must only panic explicitly

import sql { Row }
import ./order { Order }
import ./units { Volume }

// The part of an order that changes. The quantity is an estimate until it's final.
pub data Progress is Row { quantity: Volume, is_final: Bool, starts_at: Moment }

pub type Pour { pub readonly order: Order, pub readonly progress: Progress }

pub fn Pour.new(take order: Order, progress: Progress) -> Pour { Pour { order, progress } }

import error

// Why a change to an order was refused. A case's name is the code that the API gives.
pub table Refusal  | message: Literal {
  nothing_to_batch | "All of the order is poured or on the road."
  load_too_large   | "That's more than the order's next load in this truck."
  too_early        | "The load would be too old by the time that the site could pour it."
  truck_busy       | "That truck's last load hasn't been recorded yet."
}

pub fn Refusal.error(self) -> error.Error { error.conflict("{@message}", code: "{self}") }

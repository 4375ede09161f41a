import error

// Why a change to an order was refused. A case's name is the code that the API gives.
pub table Refusal   | message: Literal {
  nothing_to_batch  | "All of the order is poured or on the road."
  load_too_large    | "That's more than the order's next load in this truck."
  too_early         | "The load would be too old by the time that the site could pour it."
  truck_busy        | "That truck's last load hasn't been recorded yet."
  no_such_ticket    | "The order has no ticket with that number."
  already_recorded  | "That load has been recorded already."
  more_than_carried | "That's more than the truck carried."
  wrong_reason      | "Give a reason if, and only if, some of the load wasn't poured."
  impossible_visit  | "A pour needs a visit, with times in order between the batching and now."
  less_than_poured  | "More than that has been poured already."
}

pub fn Refusal.error(self) -> error.Error {
  error.new(if self is :no_such_ticket { 404 } else { 409 }, "{@message}", code: "{self}")
}

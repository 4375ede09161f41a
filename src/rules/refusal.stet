import error

// Why a change to an order was refused. A case's name is the code that the API gives.
pub table Refusal      | message: Literal {
  nothing_to_batch     | "All of the order is poured or on the road."
  load_too_large       | "That's more than the order's next load in this truck."
  too_early            | "The load would be too old by the time that the site could pour it."
  truck_busy           | "That truck's last load hasn't been recorded yet."
  no_such_ticket       | "The order has no ticket with that number."
  already_recorded     | "That load has been recorded already."
  more_than_carried    | "That's more than the truck carried."
  wrong_reason         | "Give a reason if, and only if, some of the load wasn't poured."
  impossible_visit     | "A pour needs a visit, with times in order between the batching and now."
  less_than_poured     | "More than that has been poured already."
  nothing_to_divert    | "None of that load has been refused or sent back."
  already_diverted     | "That load has been diverted already."
  unsound_load         | "That load is lost, or isn't what its ticket says."
  truck_not_seen       | "That truck never reached its site, so its drive can't be timed."
  same_order           | "A load can only be diverted to another order."
  incompatible_mix     | "That load can't stand in for the order's mix."
  too_old              | "The load couldn't be poured there within its working life."
  truck_reloaded       | "That truck has taken another load since."
  not_recorded         | "That load hasn't been recorded yet."
  no_change            | "That's just what the record says."
  correction_open      | "A correction has to be answered or withdrawn first."
  too_many_corrections | "Your side has proposed ten corrections for that load already."
  no_such_correction   | "The ticket has no correction with that number."
  wrong_side           | "The side that proposed a correction may withdraw it, and the other may accept or reject it."
  already_answered     | "That correction is no longer open."
  cancelled            | "That ticket has been cancelled."
  diverted_load        | "A load that was diverted here can't be cancelled."
  not_latest           | "The order has a later ticket that isn't cancelled."
  too_late             | "That load was batched more than 10 minutes ago."
  not_complete         | "The order needs its final quantity, with all of it poured and every load recorded."
  invoiced             | "The order has been invoiced, so it can't change."
}

pub fn Refusal.error(self) -> error.Error {
  status: u16 = match self {
    :no_such_ticket | :no_such_correction => 404
    :wrong_side => 403
    else => 409
  }

  error.new(status, "{@message}", code: "{self}")
}

// Asks the rules, and turns a refusal into the API's error.
pub fn or_error<T>(rule: fn() -> T fails Refusal) -> T {
  rule() catch reason { fail reason.error() }
}

// The rows that a pour is kept in.
part of pours

data OrderRow is Row { order: Order, progress: Progress, is_disputed: Bool }
data ProgressRow is Row { id: Int, progress: Progress }

// ## Outcomes

// These are all null if there's no outcome.
data OutcomeColumns is Row {
  poured: Volume?,
  reason: Reason?,
  arrived_at: Moment?,
  finished_at: Moment?,
}

fn OutcomeColumns.new(outcome: Outcome?) -> OutcomeColumns {
  OutcomeColumns {
    poured: outcome?.poured,
    reason: outcome?.reason,
    arrived_at: outcome?.visit?.arrived_at,
    finished_at: outcome?.visit?.finished_at,
  }
}

fn OutcomeColumns.visit(self) -> Visit? {
  Visit { arrived_at: try @arrived_at, finished_at: try @finished_at }
}

fn OutcomeColumns.unpack(self) -> Outcome? {
  Outcome { poured: try @poured, reason: @reason, visit: @visit() }
}

// The same columns under other names, for the second outcome that a correction's row has.
data WasColumns is Row {
  was_poured: Volume?,
  was_reason: Reason?,
  was_arrived_at: Moment?,
  was_finished_at: Moment?,
}

fn WasColumns.new(outcome: Outcome) -> WasColumns {
  OutcomeColumns { poured, reason, arrived_at, finished_at } = OutcomeColumns(outcome)
  WasColumns {
    was_poured: poured,
    was_reason: reason,
    was_arrived_at: arrived_at,
    was_finished_at: finished_at,
  }
}

fn WasColumns.unpack(self) -> Outcome? {
  OutcomeColumns {
    poured: @was_poured,
    reason: @was_reason,
    arrived_at: @was_arrived_at,
    finished_at: @was_finished_at,
  }.unpack()
}

// ## Tickets

data TicketRow {
  order_id: Int,
  number: Int,
  load: Load,
  source_order_id: Int?,
  source_number: Int?,
  outcome: OutcomeColumns,
  diverted: Volume,
  taken_off: Volume,
  is_cancelled: Bool,
  keeps_excuse: Bool,
}

TicketRow is Row {
  keyed_by = ["order_id", "number"]
  keeps_excuse as "covers_shortfall"
}

fn TicketRow.new(order_id: Int, number: Int, ticket: Ticket) -> TicketRow {
  TicketRow {
    order_id,
    number,
    load: ticket.load,
    source_order_id: ticket.source?.order_id,
    source_number: ticket.source?.number,
    outcome: OutcomeColumns(ticket.outcome),
    diverted: ticket.diverted,
    taken_off: ticket.taken_off,
    is_cancelled: ticket.is_cancelled,
    keeps_excuse: ticket.keeps_excuse,
  }
}

fn TicketRow.source(self) -> Source? {
  Source { order_id: try @source_order_id, number: try @source_number }
}

fn TicketRow.ticket(self) -> Ticket {
  Ticket {
    load: @load,
    source: @source(),
    outcome: @outcome.unpack(),
    diverted: @diverted,
    taken_off: @taken_off,
    is_cancelled: @is_cancelled,
    keeps_excuse: @keeps_excuse,
  }
}

// ## Corrections

data ProposalRow is Row { ticket_number: Int, side: Party, outcome: OutcomeColumns }

fn ProposalRow.proposal(self) -> Proposal {
  Proposal {
    side: @side,
    outcome: @outcome.unpack() else panic("a correction's `poured` is never null"),
  }
}

data CorrectionRow {
  proposed: ProposalRow,
  number: Int,
  note: Note,
  was: WasColumns,
  status: CorrectionStatus,
  proposed_by: Text,
  proposed_at: Moment,
  answered_by: Text?,
  answered_at: Moment?,
}

CorrectionRow is Row { keyed_by = ["ticket_number", "number"] }

fn CorrectionRow.new(ticket_number: Int, correction: Correction) -> CorrectionRow {
  CorrectionRow {
    proposed: ProposalRow {
      ticket_number,
      side: correction.side,
      outcome: OutcomeColumns(correction.outcome),
    },
    number: correction.number,
    note: correction.note,
    was: WasColumns(correction.was),
    status: correction.status,
    proposed_by: correction.proposed_by,
    proposed_at: correction.proposed_at,
    answered_by: correction.answered_by,
    answered_at: correction.answered_at,
  }
}

fn CorrectionRow.correction(self) -> Correction {
  Proposal { side, outcome } = @proposed.proposal()
  Correction {
    number: @number,
    side,
    note: @note,
    outcome,
    was: @was.unpack() else panic("a correction's `was_poured` is never null"),
    status: @status,
    proposed_by: @proposed_by,
    proposed_at: @proposed_at,
    answered_by: @answered_by,
    answered_at: @answered_at,
  }
}

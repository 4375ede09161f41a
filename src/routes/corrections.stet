// The builder or the plant proposes a new record for a load, and the other side answers.
import format
import json { Json }
import server/db { Tx }
import server/http { Created }
import server/row_ids
import server/verbs { Verbs }
import /src/access { Signatory, User }
import /src/pours
import /src/rules/outcome { Outcome }
import /src/rules/pour { Answer, Correction, Note }
import /src/rules/refusal

pub fn add_routes(edit router: http.Router<Text>) {
  router.query("GET /orders/:id/tickets/:number/corrections", list_corrections)
  router.change("POST /orders/:id/tickets/:number/corrections", propose_correction)
  router.change("PUT /orders/:id/tickets/:number/corrections/:correction/status", answer_correction)
}

// A correction is never deleted, so a repeated request may always be shown its text again.
data CorrectionView is Json { correction: format.Flat<Correction> }
CorrectionView is row_ids.Searchable { skip correction }

// A ticket has at most twenty, so they need no paging.
data CorrectionList is Json { items: List<Correction> }

fn list_corrections(user: User, edit tx: Tx, id: Int, number: Int) -> CorrectionList {
  pour = pours.load(edit tx, user, id)
  _ = refusal.or_error(() => pour.position_of(number))
  CorrectionList { items: pours.load_corrections(edit tx, user, id, number) }
}

data NewCorrection is Json { outcome: Outcome, note: Note }

fn propose_correction(
  by: Signatory,
  edit tx: Tx,
  id: Int,
  number: Int,
  new: NewCorrection,
) -> Created<CorrectionView> {
  now = Clock.now()
  proposed = pours.change_correction(edit tx, by.user, id, number, (pour, earlier) => {
    pour.propose(number, earlier, by.person, new.outcome, new.note, now)
  })

  Created(CorrectionView { correction: format.Flat(proposed) })
}

data NewStatus is Json { status: Answer }

fn answer_correction(
  by: Signatory,
  edit tx: Tx,
  id: Int,
  number: Int,
  correction: Int,
  new: NewStatus,
) -> CorrectionView {
  now = Clock.now()
  answered = pours.change_correction(edit tx, by.user, id, number, (pour, corrections) => {
    // allow(slow-guard): a ticket has at most twenty corrections. They're read from the database
    // apart from the pour, so no proof can show that an open one matches its ticket.
    pour.answer(number, corrections, correction, by.person, new.status, now)
  })

  CorrectionView { correction: format.Flat(answered) }
}

// An inspector rejects a panel in place of passing it, which gives its visit rework.
import json { Json }
import server/db { Tx }
import server/http
import server/verbs { Verbs }
import ./access { Inspector, Login }
import ./planning
import ./signing
import ./step_sets { SetView }
import ./visits

pub fn add_routes(edit router: http.Router<Login>) {
  router.change("POST /step-sets/:id/rejection", reject)
}

type Reason = Text where is_reason(it), "must be 1 to 1,000 characters, and not all white space"

fn is_reason(text: Str) -> Bool { text.char_count() <= 1000 and not text.is_blank() }

data NewRejection is Json { reason: Reason }

fn reject(inspector: Inspector, edit tx: Tx, id: Int, new: NewRejection) -> SetView {
  rejected = signing.sign_step(edit tx, inspector.signer, id, :rejection(new.reason))
  visit = visits.find(edit tx, rejected.visit_id)
  planning.add_rework(edit tx, inspector, visit, rejected)
  step_sets.view(rejected)
}

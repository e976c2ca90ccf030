// Meters post usage events.
import json { Json }
import server/db { Tx }
import server/http { SignedIn }
import server/verbs { Verbs }
import ./access
import ./charging { Outcome, Reason, Usage }
import ./counting { Traits }
import ./store
import ./tree { ByteCount }

pub fn add_routes(edit router: http.Router<Text>) {
  // An event's own id is what makes a retry safe, and it never expires.
  router.with(http.Options { caller_kinds: ["device"] }, group => {
    group.change("POST /events", post_event, key: :ignored)
  })
}

type EventId = Text
  where 1 <= it.size <= 128 and it.bytes.all(b => b is '!'..='~'),
    "must be 1 to 128 visible ASCII characters"

data NewEvent is Json { id: EventId, member_id: Int, bytes: ByteCount, traits: Traits }
data Receipt is Json { outcome: Outcome, reason: Reason?, is_repeat: Bool }

// A refusal is a 200 too. It's saved, and sending the event again won't change it.
fn post_event(caller: SignedIn<Text>, edit tx: Tx, new: NewEvent) -> Receipt {
  meter = access.admit_meter(edit tx, caller)
  usage = Usage { member_id: new.member_id, bytes: new.bytes, traits: new.traits }
  (verdict, is_repeat) = store.record_event(edit tx, meter, new.id, usage)
  Receipt { outcome: verdict.outcome, reason: verdict.reason, is_repeat }
}

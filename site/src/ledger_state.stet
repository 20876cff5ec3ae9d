// The ledger, as it's saved.
import storage
import ./attempt { Attempt }
import ./ledger { Ledger }

live saved_ledger = storage.slot("ledger", Ledger(), from_text: Ledger.from_text)

pub live ledger = @saved_ledger.value
pub live is_damaged = @saved_ledger.is_unreadable or @ledger.is_salvaged

pub fn enter(finished: Attempt) {
  claim Ledger.enter(_, finished) called

  @saved_ledger.change(it => it.enter(finished))
}

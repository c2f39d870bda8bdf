// The one lock on all prices and coupons, by which staff take turns with invoices. A change to
// either is saved before an invoice is worked out, or else finds that invoice saved.
import server/db { Tx }

// Any number would do, but it mustn't change, since every copy of the server has to use the same.
// It's "coupons" in ASCII only because those were the first to need the lock.
const advisory_key = 0x636f75706f6e73

// Staff take this to change a price or move a coupon's last day. It lasts until the transaction
// ends.
pub fn take_exclusive(edit tx: Tx) { tx.execute("select pg_advisory_xact_lock({advisory_key})") }

// Whatever may issue an invoice takes this. It waits for any change that staff have under way, and
// has later ones wait until this transaction ends.
pub fn take_shared(edit tx: Tx) {
  tx.execute("select pg_advisory_xact_lock_shared({advisory_key})")
}

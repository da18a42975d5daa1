// Finding out when the server was down. One that's killed can't say so, and so it notes now and
// then that it's up. The next start takes an outage to have begun at the latest of those times.
import server/backend { Tx }
import server/jobs
import server/rules
import ./state { State, database }

const pulse = 15m

// An outage under an hour leaves a gap of less than this, even with a pulse added.
const shortest_gap = 90m

// Call this before serving, so that no claim or reminder goes by a clock that ran meanwhile.
pub fn record_latest() {
  database.change(rules.no_caller(), (db, tx) => record(edit db, edit tx))
}

// This leaves `last_up` alone, so if the start then fails, the next one lengthens the same outage.
fn record(edit db: State, edit tx: Tx) {
  tx.allow_when_full()
  from = db.last_up else return
  if tx.now - from >= shortest_gap { db.outages.put(from, tx.now) }
}

// Runs for as long as the server is serving.
pub fn keep_pulse() {
  database.change(rules.no_caller(), (db, tx) => mark_up(edit db, edit tx))
  jobs.every(database, "pulse", pulse, mark_up)
}

fn mark_up(edit db: State, edit tx: Tx) {
  tx.allow_when_full()
  db.last_up = tx.now
}

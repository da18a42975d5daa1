// Where the envelopes are saved. Even whether a game has one is a secret, so main.stet lists the
// code that may call `Vault.look`. That claim can't see a field being read, so the table is private
// to this file. Add nothing else here.
import server/private_rows { Private }
import server/store
import ./envelope { Envelope }

pub type Envelopes = store.Table<Text, Private<Envelope>>

// By game id. A game has at most one, which belongs to the player who is waiting.
pub type Vault { envelopes: Envelopes = store.Table() }

pub Vault is store.Tables

pub fn Vault.new() -> Vault { Vault {} }

pub fn Vault.look(self) -> read Envelopes { @envelopes }

pub fn Vault.put(edit self, id: Str, take sealed: Private<Envelope>) { @envelopes.put(id, sealed) }

pub fn Vault.remove(edit self, id: Str) { @envelopes.remove(id) }

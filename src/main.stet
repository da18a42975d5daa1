// Starts the server, which embeds the built page. Its settings are HOST, PORT, HOSTS, DATA,
// STET_BEHIND_PROXY, ADMIN_EMAIL, ADMIN_PASSWORD and those in mail_settings.stet.

import cores
import settings
import system
import server/backend
import server/built_page
import server/compression
import server/config
import server/earlier_pages
import server/http
import server/private_rows
import server/saved_state
import ./access
import ./challenges
import ./endings
import ./leave
import ./member_rules
import ./outages
import ./people
import ./play_rules
import ./reply_rules
import ./routes
import ./secrecy  // so that its claims are proved
import ./soundness
import ./state { database }
import ./turns
import ./vault

// Only its author, the sending of a move and the rules can look inside an envelope of replies.
claim never uses private_rows.read_as except [access.own_envelope, turns.send, state.State.rules]

// Nor can any other query, mutation or mail find out whether there is one.
claim never uses vault.Vault.look except [
  access.own_envelope,
  access.reply_due,
  state.State.rules,
  state.State.invariants,
]

// Of the rules, only these look. Nothing in state.stet may, or a new rule could refuse a change for
// what it saw.
claim never uses vault.Vault.look except [
  access.own_envelope,
  access.reply_due,
  play_rules.moves_are_own,
  reply_rules.replies_are_own,
  reply_rules.replies_are_kept,
  reply_rules.replies_fit,
  reply_rules.spent_replies_are_dropped,
  reply_rules.due_replies_are_played,
  reply_rules.replies_leave_no_trace,
  soundness.test_all_rows,
]

// No other route, clock or mail can find out when a member was last active.
claim never uses state.State.active_at except [access.opponent_active_at]

// Only the rules may look at all those times, and of the rules, only the one about them.
claim never uses state.State.activity_table except [state.State.rules]
claim never uses state.State.activity_table except [member_rules.activity_is_own]

// Nothing else makes a member active.
claim never uses state.State.mark_active except [
  turns.send,
  endings.resign,
  endings.ask_for_draw,
  endings.agree_to_draw,
  endings.play_on,
  endings.claim_draw,
  endings.claim_win,
  endings.call_off,
  challenges.send,
  challenges.accept,
  challenges.remove,
  leave.begin,
  leave.end,
]

fn main() {
  system.private_file_modes()  // so that this machine's other users can't read what it saves
  host = settings.host("HOST") else "127.0.0.1"
  port = settings.port("PORT") else 8080
  routes.config().validate(host)  // so that a bad setting stops it before it upgrades the data
  var page = built_page.load()
  with saved_state.Store = database.open(state.store_options) {
    // After a deploy, a returning visitor then downloads only what has changed in the scripts.
    earlier_pages.remember(edit page, database.upload_folder().path)
    people.add_first_admin()
    outages.record_latest()

    // Up to four cores serve requests. They share what's provided above, and each has its own
    // copy of anything that's created inside this call (stet doc SERVICE.cores).
    cores.each(config.core_count(port), _ => {
      http.serve(
        host,
        port,
        routes.config(),
        routes.identify,
        backend.error_response,
        store: database.upkeep(),
        router => {
          routes.add(edit router)

          router.public_page("GET /*", page)
          router.health("/healthz", () => true)
        },
        order: compression.Gzipped(),
      )
    })
  }
}

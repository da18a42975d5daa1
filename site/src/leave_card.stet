// Taking leave, and ending it early.
import locale
import ../../share/game { leave_days }
import ../../src/leave { Leave }
import ./layout { Field }

pub fn summary(own: Leave) -> Text {
  left = "{own.days_left.with_noun("day", "days")} of leave left this year"
  ends = own.ends else return "You have {left}."
  "You're on leave until {locale.date_time(ends)}, with {left}."
}

pub view LeaveCard(own: Leave) {
  <div class="card stack" id="leave">
    <h2>"Leave"</h2>
    <p role="status">{summary(own)}</p>
    <small class="muted">
      "Leave starts at once, and stops your clock in all your games. It doesn't rescue one whose deadline has come. You can still move. You get {leave_days} days each calendar year (UTC), and ending leave early gives back the days not yet begun."
    </small>
    if own.ends is not none {
      <div class="row"><button on.click={await Server.leave.end()}>"End leave now"</button></div>
    } else if own.days_left > 0 {
      <form on.submit={await Server.leave.begin(form)}>
        <Field label="Days of leave" name="days" inputmode="numeric" autocomplete="off" required/>
        <button>"Take leave"</button>
      </form>
    }
  </div>
}

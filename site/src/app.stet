// The page. Each screen is a view with an address. To add one, write it in a file of its own and
// import that file here.
import calls { CallError }
import site
import ../../src/account
import ./layout { Layout }
import ./account_screen
import ./correction_screen
import ./diary_screen
import ./log_screen
import ./night_screen
import ./nights_screen
import ./people_screen
import ./report_screen
import ./reports_screen
import ./reset_screens
import ./street_screen
import ./summary_screen
import ./timed_screen
import ./welcome { Waiting, Welcome }

// A half-written entry has a private note, which mustn't stay on a device that someone has left.
const config = site.Config { erase_unsent_at_sign_out: true }

// This takes a screen's place if there's no such address, or if a query that the screen awaits is
// refused.
view ErrorPage(error: CallError) at else in Layout {
  // If a session has just ended, the layout is already offering a sign-in.
  if error.kind is :signed_out and not Server.session_ended {
    <Welcome/>
  } else if error.kind is :forbidden {
    <Forbidden message={error.message}/>
  } else {
    <Problem message={error.message}/>
  }
}

view Forbidden(message: Str) {
  live me = Server.account.me()

  if @me is some(me) {
    if me.household is none and not me.is_coordinator {
      <Waiting name={me.name}/>
    } else {
      <Problem message={message}/>
    }
  }
}

view Problem(message: Str) {
  <div class="card stack lone-card">
    <h1>{message}</h1>
    <a href="/">"Go to the street's nights"</a>
  </div>
}

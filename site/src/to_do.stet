// What a coordinator still has to do before the diary is of use. It's gone once that's nothing.
import ../../src/households
import ../../src/people
import ../../src/quiet_hours

pub view CoordinatorToDo(has_street: Bool) {
  live agreed = Server.quiet_hours.list()
  live homes = Server.households.list()
  live everyone = Server.people.list()
  live needs_hours = @agreed?.is_empty() == true
  live needs_homes =
    @homes is some(homes) and homes.count(home => not home.residents.is_empty()) < 2
  live waiting = @everyone?.count(person => person.is_waiting) else 0

  if not has_street or @needs_hours or @needs_homes or @waiting > 0 {
    <div class="card stack to-do">
      <h2>"For you to do"</h2>
      if not has_street {
        <a href="/street">"Name the street and the venue, and set the time zone"</a>
      }
      if @needs_hours {
        <a href="/street">"Set the quiet hours that the venue agreed to"</a>
      }
      if @needs_homes {
        <a href="/people">"Put people in at least two households"</a>
      }
      if @waiting > 0 {
        <a href="/people">
          "Choose a household for {@waiting.with_noun("person who is", "people who are")} waiting"
        </a>
      }
    </div>
  }
}

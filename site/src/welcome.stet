// What someone sees before they're part of the street.
import icons { Icon }
import ../../share/night { Span }
import ../../share/stretch { Stretch }
import ./band { Axis, Band }
import ./sign_in { SignInForm }

pub view Welcome() {
  <main class="welcome">
    <div class="stack">
      <h1>"The street's noise diary"</h1>
      <p class="lead">
        "One complaint is easy to wave away. Log when the noise began and ended, and see the minutes when your neighbors heard it too."
      </p>
      <ExampleNight/>
    </div>
    <SignInForm/>
  </main>
}

// Each number is how many households reported one half hour, from 10 PM.
const example_counts: List<Size> = [1, 2, 3, 5, 4, 2, 1]

view ExampleNight() {
  frame = Span { start: 480, end: 960 }
  stretches = List.filled_by(example_counts.size, i => Stretch {
    span: Span { start: 600 + i * 30, end: 630 + i * 30 },
    households: example_counts[i],
    is_quiet: i >= 2,
  })

  <figure>
    <Axis frame={frame}/>
    <Band band={stretches} quiet={Span { start: 660, end: 960 }} frame={frame}/>
    <figcaption class="muted">
      "An example night. The darker the band, the more households were disturbed."
    </figcaption>
  </figure>
}

// This is drawn inside the Shell, which follows changes, so it goes once they have a household.
pub view Waiting(name: Str) {
  <div class="card stack lone-card">
    <Icon name={icons.house}/>
    <h1>"You're nearly in, {name}"</h1>
    <p>
      "Tell the coordinator which household you live in. Once they've put you in it, the diary will open here."
    </p>
  </div>
}

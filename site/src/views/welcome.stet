// The first screen. It shows what a comma can do, and asks for the office's list style.
import ../grammar/phrase { clause }
import ../phrasebook/patterns { Readings, who }
import ../state
import ./style_choice { StyleChoice }

pub view Welcome() {
  <main class="welcome">
    if state.is_unreadable {
      <p class="alert warning unreadable" role="alert">
        "The work that was saved in this browser couldn’t be read. "
        "If you pick a style below, you’ll start again from the beginning."
      </p>
    }
    <hgroup>
      <h1>"Commas in Letters Home"</h1>
      <p>
        "Most of us punctuate by a private rule that nobody taught us. "
        "Tap the commas into a few school letters, and this page will work out yours."
      </p>
    </hgroup>
    <Demonstration/>
    <section>
      <h2>"To begin, pick the way your office writes a list"</h2>
      <StyleChoice
        chosen={none}
        on.choose={
          state.choose_style(value)
          Window.focus("task")
        }
      />
      <p class="muted">"Both are correct. You can change your mind later."</p>
    </section>
  </main>
}

const sample = who(clause("the students", "will stay at school"), "forgot their forms", Readings {
  extra: "Everyone forgot. Nobody is going on the trip!",
  essential: "A few students forgot, and the rest are going on the trip.",
})

view Demonstration() {
  <div class="sheet demonstration">
    for at, sentence in sample.wordings.reversed() key at {
      <div>
        <p class="sample">
          for position, piece in sentence.text(:serial_comma).split(',').list() key position {
            if position > 0 { <mark>","</mark> }
            {piece}
          }
        </p>
        <p class="reading">{sentence.meaning else ""}</p>
      </div>
    }
  </div>
}

import site
import widgets/tooltips
import ./state
import ./views/letter_screen { LetterScreen }
import ./views/welcome { Welcome }

const config = site.Config { base: "./" }

view Page() {
  if state.desk is some(desk) {
    <main class="frame"><LetterScreen desk={desk}/></main>
    <tooltips.Tooltips delay={100ms}/>
  } else {
    <Welcome/>
  }
}

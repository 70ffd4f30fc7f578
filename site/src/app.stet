import site
import ./state
import ./views/letter_screen { LetterScreen }
import ./views/welcome { Welcome }

const config = site.Config { base: "./" }

view Page() {
  if state.desk is some(desk) {
    <main><LetterScreen desk={desk}/></main>
  } else {
    <Welcome/>
  }
}

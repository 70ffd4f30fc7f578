import site
import widgets/dialog
import widgets/tabs
import ./drill/desk { Desk }
import ./habits/notebook { Notebook }
import ./navigation { Screen }
import ./state
import ./views/habits_screen { HabitsScreen }
import ./views/letter_screen { LetterScreen }
import ./views/pairs_screen { PairsScreen }
import ./views/proofread_screen { ProofreadScreen }
import ./views/style_screen { StyleScreen }
import ./views/welcome { Welcome }

// Erasing any of her record takes a yes from the writer.
claim before state.start_over() { dialog.confirm returned true }
claim before Notebook.forget_list_endings(_) { dialog.confirm returned true }

// Only these functions write over her saved work.
claim never uses Storage.set except [state.start_over, state.choose_style, state.change_desk]

const config = site.Config { base: "./" }

view Page() {
  if state.desk is some(desk) { <Office desk={desk}/> } else { <Welcome/> }
}

view Office(desk: Desk) {
  <div class="frame">
    <header>
      <h1><span class="logo" aria-hidden="true">","</span>"Commas in Letters Home"</h1>
      <tabs.Tabs
        id="screens"
        aria-label="Screens"
        items={Screen.all}
        selected={navigation.screen}
        on.select={navigation.select(value)}
      >
        view label(screen) {
          {screen.label}
          found = desk.notebook.habits_that_are(:found).size
          if screen == :habits and found > 0 { " " <span class="count">{found}</span> }
        }
      </tabs.Tabs>
    </header>
    <main>
      <tabs.Panel id="screens">
        match navigation.screen {
          :letter => <LetterScreen desk={desk}/>
          :pairs => <PairsScreen desk={desk}/>
          :habits => <HabitsScreen desk={desk}/>
          :style => <StyleScreen desk={desk}/>
          :proofread => <ProofreadScreen desk={desk}/>
        }
      </tabs.Panel>
    </main>
  </div>
}

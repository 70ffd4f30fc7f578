// The row of buttons under a sentence. Check is on the left and Next is on the right, so that an
// extra tap can't skip the explanation.
import icons { Icon }
import ../grammar/marking { Score }

pub view CheckBar(children: view(), then_focus: HtmlName = "next", on.check) {
  <div class="bar">
    <button
      class="primary"
      on.click={
        on.check()
        Window.focus(then_focus)
      }
    >
      "Check"
    </button>
    <p class="muted">children()</p>
  </div>
}

pub view ResultBar(score: Score, next: Str, on.next) {
  mistakes = score.total - score.right

  <div class="bar">
    <p id="result" class="result" class.is-right={mistakes == 0} class.is-wrong={mistakes > 0}>
      <Icon name={if mistakes == 0 { icons.circle_check } else { icons.pencil_line }}/>
      if mistakes == 0 { "All correct" } else { "{mistakes.with_noun("thing", "things")} to fix" }
    </p>
    <button
      id="next"
      class="primary end"
      aria-describedby="result"
      on.click={
        on.next()
        Window.focus("task")
      }
    >
      {next}
      <Icon name={icons.arrow_right}/>
    </button>
  </div>
}

import icons { Icon }
import ../phrasebook/topic { Topic }

pub view TopicChoice(on.choose: Topic) {
  <div class="topics">
    for topic in Topic.all {
      <button
        class="plain choice"
        on.click={
          on.choose(topic)
          Window.focus("task")
        }
      >
        <Icon name={icon_for(topic)}/>
        // The inner span is only as wide as its words, so a test can see where they sit.
        <span><span class="topic">{topic.label}</span></span>
      </button>
    }
  </div>
}

fn icon_for(topic: Topic) -> icons.Drawing {
  match topic {
    :trip => icons.bus
    :absence => icons.thermometer
    :meeting => icons.users
  }
}

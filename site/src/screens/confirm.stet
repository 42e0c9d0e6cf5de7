// The screen where names are confirmed, from the provinces down.
import icons { Icon }
import widgets/tabs
import ../app { Frame }
import ../desk
import ../review
import ../rules/gazetteer { Level }
import ../rules/questions { Question }
import ../saved
import ./question_card { QuestionCard }
import ./stage { Stage }

view Confirm() at "/confirm" in Frame {
  <Stage
    title="Confirm the matches"
    hint="Start at the top. Each answer narrows the choices below it."
  >
    <div class="two-panels">
      <Queue/>
      if review.current is some(question) {
        <QuestionCard key={question.step.topic} question={question}/>
      } else {
        <NothingOpen/>
      }
    </div>
  </Stage>
}

view Queue() {
  live listed = review.at_level.sorted_by(question => not question.is_open())

  <section class="card queue" aria-label="Names">
    <tabs.Tabs
      id="levels"
      aria-label="Levels"
      items={Level.all}
      selected={review.level}
      on.select={review.show_level(value)}
    >
      view label(level) {
        open = review.open_at(level)
        {level.plural}
        if open > 0 { " " <span class="badge warning">{open}</span> }
      }
    </tabs.Tabs>
    <tabs.Panel id="levels">
      <ul class="names">
        for question in @listed key question.step.topic row_height 56 {
          <li><QueueItem question={question}/></li>
        }
      </ul>
      if @listed.is_empty() {
        <p class="empty">"No report has come to a {review.level.name} name."</p>
      }
    </tabs.Panel>
  </section>
}

view QueueItem(question: Question) {
  <button
    class="plain name-row"
    class.is-open={question.is_open()}
    aria-current={if review.current?.step.topic == question.step.topic { "true" }}
    on.click={
      review.show_question(question.step.topic)
      Window.focus("asked")
    }
  >
    match question.step.verdict {
      :matched(_) => <Icon name={icons.circle_check}/>
      :open => <Icon name={icons.circle_dashed}/>
      :left | :blank => <Icon name={icons.circle_minus}/>
    }
    <span><bdi>{question.written()}</bdi><small>{summary(question)}</small></span>
    <span class="number" title="Households">{question.households().with_commas()}</span>
  </button>
}

fn summary(question: Question) -> Text {
  step = question.step
  outcome: Text = match step.verdict {
    :matched(id) => "{questions.basis(desk.names, saved.given, step.topic, id).label}: {desk.list.places[id].name}"
    :open if step.contenders.size > 1 => "{step.contenders.size} namesakes"
    :open => "Not found"
    :left | :blank => "Can’t tell"
  }

  if step.area is some(area) { "{outcome} · in {desk.list.places[area].name}" } else { outcome }
}

view NothingOpen() {
  <section class="card empty">
    <Icon name={icons.circle_check}/>
    if desk.open_count == 0 {
      <h2 id="asked" tabindex="-1">"Every name is settled"</h2>
      <p>"Pick any name in the list to look at it again."</p>
      <a class="button primary" href="/results">"See the results"</a>
    } else {
      <h2>"No {review.level.name} is waiting"</h2>
      <button class="primary" on.click={review.show_level(none)}>"Go to the next question"</button>
    }
  </section>
}

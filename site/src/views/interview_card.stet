// The interview, which puts the one question that matters most.
import icons { Icon }
import ../desk
import ../rules/history { Answer, Topic }
import ../rules/interview { Question, Stake }
import ../rules/sheet { Entry, Report }
import ./questions { HistoryQuestion, ReportQuestion }
import ./words

// Whose id a question is for, and its topic.
type About = (Int, Topic)

fn about(question: Question) -> About { (question.person.id, question.topic) }

pub view InterviewCard() {
  live unreported = desk.sheet.crew().filter(entry => entry.report() is none)
  live first = desk.questions.first().map(about)

  // A minute passing may put another question first, but not while someone is answering this one.
  var started: About? = none

  task follow_entries {
    restart on desk.entered

    if @started != @first { @started = none }
  }

  <section class="panel interview" aria-label="Interview" tabindex="-1">
    if @unreported.first() is some(entry) {
      <Heading entry={entry} note="{@unreported.size} still to report"/>
      <ReportQuestion key={entry.id} entry={entry} id="question" on.answer={report(entry, value)}/>
    } else if (@started else @first) is some((id, topic)) and desk.sheet.entry(id) is some(entry) {
      stake = desk.questions.first_where(it => about(it) == (id, topic))?.stake
      <Heading entry={entry} note={at_stake(stake)}/>
      <HistoryQuestion
        key="{id} {topic.name}"
        entry={entry}
        topic={topic}
        id="question"
        on.start={@started = (id, topic)}
        on.answer={answer(entry, topic, value)}
      />
      <ToCome later={desk.questions.filter(it => about(it) != (id, topic))}/>
    } else {
      <header><h2>"Interview"</h2></header>
      <Finished/>
    }
  </section>
}

fn report(entry: Entry, given: Report) {
  desk.report(entry.id, given)
  Window.focus("question")
}

fn answer(entry: Entry, topic: Topic, given: Answer) {
  desk.answer(entry.id, topic, given)
  Window.focus("question")
}

table at_stake(stake: Stake?) -> Str {
  some(:plan)   => "Could change the recommendation"
  some(:latest) => "Only affects the latest departure"
  none          => "No longer needed"
}

view Heading(entry: Entry, note: Str) {
  <header>
    <h2>
      "Interview: " if entry.is_standby() { "standby " } {entry.role.noun}
    </h2>
    <span class="badge">{note}</span>
  </header>
}

// The list is only as things stand, since each answer can raise a question or rule one out.
view ToCome(later: [Question]) {
  <div class="to-come">
    <h2>"After this, as things stand"</h2>
    <ul>
      for entry in desk.sheet.people {
        topics = later.filter(it => it.person.id == entry.id).map(it => Text(subject(it.topic)))
        if not topics.is_empty() {
          <li><strong>{desk.sheet.title(entry)}</strong> ": {words.list(topics)}"</li>
        }
      }
      if later.is_empty() { <li>"Nothing else."</li> }
    </ul>
  </div>
}

table subject(topic: Topic) -> Str {
  :rest       => "rest"
  :week       => "the last 7 days"
  :extensions => "extensions"
}

view Finished() {
  <div class="finished">
    if desk.day is some(day) {
      spared = day.crew.filter(person => person.history == history.History {}).map(it => it.name)
      unknowns = desk.sheet.people.flat_map(unknown_answers)
      <Icon name={icons.clipboard_check}/>
      <h3 id="question" tabindex="-1">"Nothing more to ask"</h3>
      <p class="muted">
        "No other question could change the latest departure or the recommendation."
      </p>
      if not unknowns.is_empty() {
        <p id="unknowns">
          "Unknown, and so counted at its worst: {words.list(unknowns)}. If you find out, change the answer below."
        </p>
      }
      if not spared.is_empty() {
        <p class="muted" id="spared">
          "There was no need to ask {words.list(spared)} about earlier duties or rest."
        </p>
      }
    } else {
      <Icon name={icons.users}/>
      <h3 id="question" tabindex="-1">"There's nobody to ask"</h3>
      <p class="muted">"Add the crew under “Flight and crew”."</p>
    }
  </div>
}

fn unknown_answers(entry: Entry) -> List<Text> {
  topics = Topic.all.filter(topic => entry.history.answer(topic) == :unknown)
  topics.map(topic => "{subject(topic)} for {desk.sheet.title(entry)}")
}

// Every answer, with what it does to that person's limit. Any of them can be opened and changed.
import fields
import extra/data_table
import widgets/dialog
import ../desk
import ../rules/clock { length_text }
import ../rules/history { Answer, Topic }
import ../rules/sheet { Entry }
import ../rules/working { Working, for_person }
import ./questions { HistoryQuestion, ReportQuestion }
import ./words

const not_asked = "Not asked"

// The table's cells are drawn from the desk, so a row need only say whose it is.
data Row { id: Int, name: Text }
Row is fields.Fields

table Column | heading: Str {
  name       | "Name"
  report     | "Reported"
  legs       | "Legs flown"
  rest       | "Rest"
  week       | "Last 7 days"
  extensions | "Extensions"
  limit      | "Duty limit"
}

// What an answer is about. A report has both the time and the legs flown.
type Subject = report | history(Topic)

pub view Answers() {
  // Whose answer is open for changing, and which.
  var opened: (Int, Subject)? = none
  live rows = (desk.sheet.crew() + desk.sheet.standbys()).map(it => Row {
    id: it.id,
    name: desk.sheet.title(it),
  })

  live columns = Column.all.map(it => {
    data_table.column(it.name, it.heading, sortable: false, has_data: it == :name)
  })

  live one_page = data_table.Query { page_size: max(1, @rows.size) }
  live table = data_table.table(@rows, row => "{row.id}", @columns, @one_page)

  <section class="panel" aria-label="Answers and working">
    <header>
      <h2>"Answers and working"</h2>
      <small class="muted">"Choose any answer to change it."</small>
    </header>
    <data_table.Table table={@table} label="Answers" empty="There's nobody on this flight.">
      view cell(row, field) {
        if desk.sheet.entry(row.id) is some(entry) and Column.from_name(field) is some(column) {
          <Cell entry={entry} column={column} on.open={@opened = (entry.id, value)}/>
        }
      }
    </data_table.Table>
    if @opened is some((id, subject)) and desk.sheet.entry(id) is some(entry) {
      <Revision key={id} entry={entry} subject={subject} on.close={@opened = none}/>
    }
  </section>
}

view Cell(entry: Entry, column: Column, on.open: Subject) {
  working = if desk.day is some(day) { for_person(day, desk.recommended, entry.id) } else { none }
  limit = working?.limit

  <div class="cell" data-field={column.name}>
    match column {
      :name => <strong>{desk.sheet.title(entry)}</strong> <small>{entry.position()}</small>
      :report => <Reported entry={entry} working={working} on.open={on.open(:report)}/>
      :legs => <Legs entry={entry} working={working} on.open={on.open(:report)}/>
      :rest => {
        <PastAnswer entry={entry} topic={:rest} on.open={on.open(value)}/>
        <Cut minutes={limit?.rest_cut}/>
      }
      :week => {
        <PastAnswer entry={entry} topic={:week} on.open={on.open(value)}/>
        <Cut minutes={limit?.week_cut}/>
      }
      :extensions => <PastAnswer entry={entry} topic={:extensions} on.open={on.open(value)}/>
      :limit => <strong>
        if limit is some(known) { {length_text(known.length())} } else { "–" }
      </strong>
    }
  </div>
}

view Reported(entry: Entry, working: Working?, on.open) {
  match entry.post {
    :on_standby(_) => <span>{if_called(working)}</span>
    :on_duty(some(report)) => <Change
      entry={entry}
      label="reported"
      text={clock.time_text(desk.sheet.report_time(report))}
      on.open={on.open()}
    />
    :on_duty(none) => <Change
      entry={entry}
      label="reported"
      text={not_asked}
      is_asked={false}
      on.open={on.open()}
    />
  }
  if working?.limit is some(limit) { <small>"Allows {length_text(limit.base)}"</small> }
}

fn if_called(working: Working?) -> Text {
  standby = working?.stint.person else return "–"
  if desk.day?.first_leg_for(standby) is none { return "Not along the route" }
  "{clock.time_text(standby.reported)} if called"
}

view Legs(entry: Entry, working: Working?, on.open) {
  if entry.report() is some(report) {
    <Change entry={entry} label="legs flown" text="{report.legs_flown}" on.open={on.open()}/>
  } else {
    <span class="muted">"–"</span>
  }
  if working is some(Working { stint, limit, is_called }) {
    in_all = stint.person.legs_flown + stint.legs()
    if is_called { <small>"To fly {words.legs(stint.from, stint.to)}"</small> }
    if limit.leg_cut > 0 {
      <small>"{length_text(-limit.leg_cut)} for {in_all} in all"</small>
    }
  }
}

view PastAnswer(entry: Entry, topic: Topic, on.open: Subject) {
  answer = entry.history.answer(topic)

  <Change
    entry={entry}
    label={topic.name}
    text={answer_text(answer, topic)}
    is_asked={answer != :not_asked}
    on.open={on.open(:history(topic))}
  />
}

view Change(entry: Entry, label: Str, text: Str, is_asked: Bool = true, on.open) {
  <button
    class="link"
    class.unasked={not is_asked}
    aria-label="{desk.sheet.title(entry)}, {label}: {text}"
    on.click={on.open()}
  >
    {text}
  </button>
}

view Cut(minutes: Int?) {
  if minutes is some(cut) and cut > 0 { <small>{length_text(-cut)}</small> }
}

fn answer_text(answer: Answer, topic: Topic) -> Text {
  match answer {
    :not_asked => not_asked
    :unknown => "Unknown"
    :known(used) if topic == :extensions => "{used} of {desk.rules.allowance} used"
    :or_better(minutes) => words.round_answer(topic, minutes)
    :known(minutes) => length_text(minutes)
  }
}

view Revision(entry: Entry, subject: Subject, on.close) {
  <dialog.Dialog aria-labelledby="revision" on.close={on.close()}>
    match subject {
      :history(topic) => <HistoryQuestion
        entry={entry}
        topic={topic}
        id="revision"
        on.answer={
          desk.answer(entry.id, topic, value)
          on.close()
        }
      />
      :report => <ReportQuestion
        entry={entry}
        id="revision"
        on.answer={
          desk.report(entry.id, value)
          on.close()
        }
        on.correct={
          desk.correct(entry.id, value)
          on.close()
        }
      />
    }
    <footer><button class="ghost" on.click={on.close()}>"Cancel"</button></footer>
  </dialog.Dialog>
}

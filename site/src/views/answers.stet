// Every answer, with what it does to that person's limit. Any of them can be opened and changed.
import fields
import extra/data_table
import widgets/dialog
import ../desk
import ../rules/clock { length_text }
import ../rules/history { Answer, Topic }
import ../rules/sheet { Entry }
import ../rules/working { Working, for_person }
import ./questions { HistoryQuestion, ReportQuestion }
import ./words

// The table's cells are drawn from the desk, so a row need only say whose it is.
data Row { id: Int, name: Text }
Row is fields.Fields

pub view Answers() {
  // A person's answer that's open for changing. With no topic, it's their report.
  var opened: (Int, Topic?)? = none
  live rows = (desk.sheet.crew() + desk.sheet.standbys()).map(it => Row {
    id: it.id,
    name: desk.sheet.title(it),
  })

  live columns = [
    data_table.column("name", "Name", sortable: false),
    drawn_column("report", "Reported"),
    drawn_column("legs", "Legs flown"),
    drawn_column("rest", "Rest"),
    drawn_column("week", "Last 7 days"),
    drawn_column("extensions", "Extensions"),
    drawn_column("limit", "Duty limit"),
  ]
  live one_page = data_table.Query { page_size: max(1, @rows.size) }
  live table = data_table.table(@rows, row => "{row.id}", @columns, @one_page)

  <section class="panel" aria-label="Answers and working">
    <header>
      <h2>"Answers and working"</h2>
      <small class="muted">"Choose any answer to change it."</small>
    </header>
    <data_table.Table table={@table} label="Answers" empty="There's nobody on this flight.">
      view cell(row, field) {
        if desk.sheet.entry(row.id) is some(entry) {
          <Cell entry={entry} field={field} on.open={@opened = (entry.id, value)}/>
        }
      }
    </data_table.Table>
    if @opened is some((id, topic)) and desk.sheet.entry(id) is some(entry) {
      <Revision key={id} entry={entry} topic={topic} on.close={@opened = none}/>
    }
  </section>
}

fn drawn_column(field: Str, label: Str) -> data_table.Column {
  data_table.column(field, label, sortable: false, has_data: false)
}

view Cell(entry: Entry, field: Str, on.open: Topic?) {
  working = if desk.day is some(day) { for_person(day, desk.recommended, entry.id) } else { none }
  limit = working?.limit

  <div class="cell" data-field={field}>
    if Topic.from_name(field) is some(topic) {
      <Change
        entry={entry}
        topic={topic}
        text={answer_text(entry.history.answer(topic), topic)}
        on.open={on.open(topic)}
      />
      if topic == :rest { <Cut minutes={limit?.rest_cut}/> }
      if topic == :week { <Cut minutes={limit?.week_cut}/> }
    } else {
      match field {
        "name" => <strong>{desk.sheet.title(entry)}</strong> <small>{entry.position()}</small>
        "report" => <Reported entry={entry} working={working} on.open={on.open(none)}/>
        "legs" => {
          if entry.report() is some(report) {
            <Change
              entry={entry}
              topic={none}
              subject="legs flown"
              text="{report.legs_flown}"
              on.open={on.open(none)}
            />
          } else {
            <span class="muted">"–"</span>
          }
          if working is some(known) { <Legs working={known}/> }
        }
        else => <strong>
          if limit is some(known) { {length_text(known.length())} } else { "–" }
        </strong>
      }
    }
  </div>
}

view Legs(working: Working) {
  Working { stint, limit, is_called } = working

  if is_called { <small>"To fly {words.legs(stint.from, stint.to)}"</small> }
  if limit.leg_cut > 0 {
    <small>
      "{length_text(-limit.leg_cut)} for {stint.person.legs_flown + stint.legs()} in all"
    </small>
  }
}

view Reported(entry: Entry, working: Working?, on.open) {
  if entry.is_standby() {
    <span>
      if working?.stint.person is some(person) {
        if desk.day?.first_leg_for(person) is none {
          "Not along the route"
        } else {
          "{clock.time_text(person.reported)} if called"
        }
      } else {
        "–"
      }
    </span>
  } else if entry.report() is some(report) {
    <Change
      entry={entry}
      topic={none}
      text={clock.time_text(desk.sheet.report_time(report))}
      on.open={on.open()}
    />
  } else {
    <Change entry={entry} topic={none} text="Not asked" on.open={on.open()}/>
  }
  if working?.limit is some(limit) { <small>"Allows {length_text(limit.base)}"</small> }
}

view Change(entry: Entry, topic: Topic?, text: Str, subject: Str? = none, on.open) {
  <button
    class="link"
    class.unasked={text == "Not asked"}
    aria-label="{desk.sheet.title(entry)}, {subject else topic?.name else "reported"}: {text}"
    on.click={on.open()}
  >
    {text}
  </button>
}

view Cut(minutes: Int?) {
  if minutes is some(cut) and cut > 0 { <small>{length_text(-cut)}</small> }
}

fn answer_text(answer: Answer, topic: Topic) -> Text {
  match answer {
    :not_asked => "Not asked"
    :unknown => "Unknown"
    :known(used) if topic == :extensions => "{used} of {desk.rules.allowance} used"
    :or_better(minutes) => words.round_answer(topic, minutes)
    :known(minutes) => length_text(minutes)
  }
}

view Revision(entry: Entry, topic: Topic?, on.close) {
  <dialog.Dialog aria-labelledby="revision" on.close={on.close()}>
    if topic is some(asked) {
      <HistoryQuestion
        entry={entry}
        topic={asked}
        id="revision"
        on.answer={
          desk.answer(entry.id, asked, value)
          on.close()
        }
      />
    } else {
      <ReportQuestion
        entry={entry}
        id="revision"
        on.answer={
          desk.report(entry.id, value)
          on.close()
        }
        on.correct={
          desk.correct(entry.id, value)
          on.close()
        }
      />
    }
    <footer><button class="ghost" on.click={on.close()}>"Cancel"</button></footer>
  </dialog.Dialog>
}

// Who is on the crew, and who could be called.
import icons { Icon }
import ../desk
import ../rules/clock { hour }
import ../rules/duty { Role }
import ../rules/sheet { Entry, Post }
import ./field { Field }
import ./format { in_minutes }

pub view PeopleForm() {
  <section class="panel" aria-label="People">
    <h2>"Crew"</h2>
    <People entries={desk.sheet.crew()} noun="crew member" post={:on_duty(none)}>
      "There's nobody on the crew yet."
    </People>
    <h2>"Standbys, how long they need to report, and where they are"</h2>
    <People entries={desk.sheet.standbys()} noun="standby" post={:on_standby(hour)}>
      "There's nobody on standby."
    </People>
    if not desk.sheet.standbys().is_empty() {
      <p class="muted">
        "A standby with no airport is at the base. With no base either, they can join only the first leg."
      </p>
    }
  </section>
}

// `post` is what a newcomer to this list gets, and the children show if the list is empty.
view People(entries: [Entry], noun: Str, post: Post, children: view()) {
  if entries.is_empty() { <p class="muted">children()</p> }
  <ul class="rows" tabindex="-1">
    for index, entry in entries { <PersonRow entry={entry} who="{noun} {index + 1}"/> }
  </ul>
  <div><button on.click={add(post)}><Icon name={icons.plus}/>"Add a {noun}"</button></div>
}

fn add(post: Post) {
  desk.change(it => it.sheet.add_person(post))
  if desk.sheet.people.last() is some(added) { Window.focus("name-{added.id}") }
}

view PersonRow(entry: Entry, who: Str) {
  id = entry.id

  <li class.standby={entry.is_standby()}>
    <input
      id="name-{id}"
      class="grows"
      aria-label="Name of {who}"
      placeholder="Name"
      autocomplete="off"
      value={entry.name}
      on.change={desk.change_entry(id, it => it.name = copy value)}
    />
    <select
      aria-label="Role of {who}"
      value={entry.role}
      on.change={desk.change_entry(id, it => it.role = value)}
    >
      for role in Role.all { <option value={role.name}>{role.label}</option> }
    </select>
    if entry.post is :on_standby(notice) {
      <Field
        label="Notice for {who}"
        saved={notice}
        format={in_minutes}
        on.change={desk.change_entry(id, it => it.post = :on_standby(value))}
      />
      <label class="place">
        "Airport"
        <input
          aria-label="Airport of {who}"
          autocomplete="off"
          value={entry.airport}
          on.change={desk.change_entry(id, it => it.airport = copy value)}
        />
      </label>
    }
    <button
      class="ghost icon"
      aria-label="Remove {who}"
      on.click={desk.change(it => it.sheet.remove_person(id))}
    >
      <Icon name={icons.x}/>
    </button>
  </li>
}

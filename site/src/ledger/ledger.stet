import widgets/tabs
import ../desk
import ../rules/reading
import ../story/people { Person }
import ./bookmark { Selection }
import ./entry { Entry }

pub view Ledger() {
  live rows = reading.rows(desk.register).filter(row => bookmark.shows(row))

  <section class="ledger" aria-labelledby="ledger-title">
    <header>
      <h2 id="ledger-title">"The Register"</h2>
      <tabs.Tabs
        id="entries"
        aria-label="Entries to show"
        items={bookmark.selections}
        selected={bookmark.selection}
        on.select={bookmark.select(value)}
      >
        view label(selection) { {selection.label} }
      </tabs.Tabs>
      <select
        aria-label="Whose record"
        value={bookmark.person?.name else ""}
        on.change={bookmark.choose_person(Person.from_name(value))}
      >
        <option value="">"Everyone"</option>
        for person in Person.all.sorted_by(it => it.first_name) {
          <option value={person.name}>{person.full_name()}</option>
        }
      </select>
    </header>
    <tabs.Panel id="entries">
      <div id="pages" class="pages">
        <ol id="lines">
          for row in @rows { <Entry row={row}/> }
        </ol>
        if @rows.is_empty() { <p class="nothing">"There are no such entries."</p> }
      </div>
    </tabs.Panel>
  </section>
}

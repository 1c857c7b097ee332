// The lives that the week took away, beside the ones that it left.
import ../counter/portrait { Portrait }
import ../desk
import ../rules/lives { Account, Plea, Version, Whereabouts }
import ../rules/reckoning
import ../story/cast
import ../story/town

table fate(before: Whereabouts, after: Whereabouts, wants: Version) -> Str {
  :unborn | _       | _          => "owes you a whole life"
  _       | :unborn | _          => "was never born"
  :dead   | :dead   | _          => "died all the same"
  :dead   | _       | _          => "is alive"
  _       | :dead   | _          => "is dead"
  _       | _       | :wet_fluid => "would thank you"
  _       | _       | :old_ink   => "would not thank you"
}

pub view Remembered() {
  found = town.as_found().ink
  changed = lives.pleas(cast.everyone, found, desk.register.ink)
  glimpsed = reckoning.glimpsed(cast.everyone, found, desk.game)

  <section id="remembered" class="remembered">
    <h2>"What only you remember"</h2>
    if changed.is_empty() and glimpsed.is_empty() {
      <p class="narration">"Only that they asked."</p>
    }
    <ul>
      for plea in changed { <ChangedLife plea={plea}/> }
      for person in glimpsed {
        <li class="fading glimpsed">
          <header>
            <Portrait person={person}/>
            <h3>"{person.full_name()} "<i>"was here, for a little while"</i></h3>
          </header>
          <p>"You saw {person.first_name} alive at your counter. No record of it exists."</p>
        </li>
      }
    </ul>
    <p class="narration">
      "There’s one patch in the book that isn’t yours, on the very first line. You hold the page up to the lamp, but Miss Quill was thorough."
    </p>
  </section>
}

view ChangedLife(plea: Plea) {
  <li class.fading={plea.is_fading()}>
    <header>
      <Portrait person={plea.person} mood={if plea.wants == :wet_fluid { :glad } else { :grave }}/>
      <h3>
        "{plea.person.full_name()} "
        <i>{fate(plea.before.whereabouts, plea.after.whereabouts, plea.wants)}</i>
      </h3>
    </header>
    <Memories class="once" title="Once" account={plea.before}/>
    <Memories class="now" title="Now" account={plea.after}/>
  </li>
}

view Memories(title: Str, account: Account, ...p) {
  if account.memories.is_empty() { return }
  <p ...><b>"{title} "</b>{account.memories.map(item => item.text).join(" ")}</p>
}

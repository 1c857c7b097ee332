// The queue of people who remember both lives, while the fluid is wet.
import icons { Icon }
import page
import widgets/tabs
import ../desk
import ../rules/lives { Account, Plea, Version, Whereabouts }
import ../rules/losses { Loss }
import ./memory { Told }
import ./portrait { Mood, Portrait }
import ./reminders { Reminders }
import ./speaker { Speaker }

table mood_for(wants: Version) -> Mood {
  :wet_fluid => :glad
  :old_ink   => :troubled
}

table verb_for(wants: Version) -> Str {
  :wet_fluid => "keep"
  :old_ink   => "wipe"
}

table describe(before: Whereabouts, after: Whereabouts) -> Str {
  :unborn | _       => "didn’t exist a minute ago"
  _       | :unborn => "will never have been born"
  :dead   | :dead   => "is dead either way"
  :dead   | _       => "was dead a minute ago"
  _       | :dead   => "will be dead when it dries"
  _       | _       => "remembers both lives"
}

pub view Hearing(pleas: List<Plea>) {
  var place = 0
  var heard = Set.of([0])

  fn call(next: Int) {
    @place = next
    @heard.add(next)
  }

  // A phone shows only part of a long queue. This scrolls that alone, and not the page.
  task follow_the_speaker {
    restart on @place

    await next_draw()
    first = page.rect("#queue [role=tab]") else return
    called = page.rect("#queue [aria-selected=true]") else return
    Window.scroll("queue", (called.x - first.x - 2.0 * called.width).to_int_clamped(0, 100_000), 0)
  }

  plea = pleas.get(@place) else return
  lost = losses.told_in(plea)

  <div class="hearing">
    <tabs.Tabs
      id="queue"
      class="queue"
      aria-label="People who have come to plead"
      items={List.filled_by(pleas.size, i => Int(i))}
      selected={@place}
      on.select={call(value)}
    >
      view label(i) {
        if pleas.get(i) is some(waiting) { <Waiting plea={waiting} is_heard={@heard.has(i)}/> }
      }
    </tabs.Tabs>
    <tabs.Panel id="queue" class="floor" aria-live="polite">
      <Reminders person={plea.person}/>
      <Speaker
        person={plea.person}
        mood={mood_for(plea.wants)}
        caption={describe(plea.before.whereabouts, plea.after.whereabouts)}
        is_fading={plea.is_fading()}
      >
        <div class="two-lives">
          <OneLife version={:old_ink} title="In the old ink" account={plea.before} lost={lost}/>
          <OneLife version={:wet_fluid} title="In the wet fluid" account={plea.after} lost={lost}/>
        </div>
        <div class="last-word">
          <p class="said">"“{plea.words}”"</p>
          <button on.click={call((@place + 1) % pleas.size)}>"Next, please"</button>
        </div>
      </Speaker>
    </tabs.Panel>
  </div>
}

view Waiting(plea: Plea, is_heard: Bool) {
  <span class="waiting" class.fading={plea.is_fading()}>
    <Portrait person={plea.person} mood={if is_heard { mood_for(plea.wants) } else { :grave }}/>
    <span class="name">{plea.person.first_name}</span>
    if is_heard {
      <span class="side wants-{plea.wants.name}">{verb_for(plea.wants)}</span>
    }
    if desk.game.word?.person == plea.person {
      <span class="has-word" role="img" aria-label="has your word">
        <Icon name={icons.handshake}/>
      </span>
    }
  </span>
}

view OneLife(version: Version, title: Str, account: Account, lost: List<Loss>) {
  <div class="life in-{version.name}">
    <h3>{title}</h3>
    for item in account.memories key item.event {
      <Told memory={item} loss={lost.first_where(loss => loss.memory == item)}/>
    }
    if account.whereabouts == :unborn {
      <p><i>"There’s no me. It isn’t even dark."</i></p>
    } else if account.memories.is_empty() {
      <p><i>"None of that ever happened to me."</i></p>
    }
  </div>
}

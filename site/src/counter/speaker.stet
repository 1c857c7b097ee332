import ../story/people { Person }
import ./portrait { Mood, Portrait }

// Someone at the counter, and what they're saying.
pub view Speaker(
  person: Person,
  mood: Mood,
  caption: Str,
  is_fading: Bool = false,
  children: view(),
) {
  <div class="speaker" aria-live="polite">
    <figure class.fading={is_fading}>
      <Portrait key={person} person={person} mood={mood}/>
      <figcaption><h2>{person.full_name()}</h2><p>{caption}</p></figcaption>
    </figure>
    <div class="speech">children()</div>
  </div>
}

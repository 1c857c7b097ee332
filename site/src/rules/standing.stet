// Holding the clerk to their word.
import ../story/events { Event }
import ./losses { Loss, is_mended_by }
import ./week { Week, Weekday }

pub type Standing = kept | owed | broken

// A promise that stands. There's one a day at most.
pub data Judged { key given_on: Weekday, loss: Loss, standing: Standing }

// Wet fluid counts for nothing, since it may yet be wiped off.
pub fn standing_of(loss: Loss, week: Week) -> Standing {
  claim (result == :kept) == loss.is_put_right(week.cast, week.register.ink)
  claim (result == :owed)
    == (result != :kept
      and every day in week.diary { day.weekday != :saturday }
      and any event: Event {
        is_mended_by(event, loss, week.cast, week.register.once_wiped())
      })

  if loss.is_put_right(week.cast, week.register.ink) { return :kept }
  has_a_day_left = week.diary.size < Weekday.all.size
  prove has_a_day_left or week.diary[5].weekday == :saturday
  if has_a_day_left and loss.has_remedy(week.cast, week.register.once_wiped()) {
    :owed
  } else {
    :broken
  }
}

// Each names the day on which it was given, and the oldest is first.
spec fn are_dated(promises: [Judged], week: Week) -> Bool {
  promises.all(it => week.diary.get(Int(it.given_on))?.promise == some(it.loss))
    and every later in 0..promises.size {
      every earlier in 0..later {
        Int(promises[earlier].given_on) < Int(promises[later].given_on)
      }
    }
}

pub fn judge(week: Week) -> List<Judged> {
  // Every promise that stands is there, oldest first, and each is judged alone.
  claim result.map(it => it.loss) == week.promised_losses()
  claim every it in result { it.standing == standing_of(it.loss, week) }
  claim are_dated(result, week)

  var all = List<Judged>()
  for day in week.diary {
    loss = day.promise else continue
    all.push(Judged { given_on: day.weekday, loss, standing: standing_of(loss, week) })
  }

  all
}

fn once_set(take week: Week) -> Week {
  week.play(:let_dry) catch _ { panic("only painting is ever refused") }
  week
}

// The stakes are the promises that setting the wet fluid would change, each as it would then be.
pub fn stakes(week: Week) -> List<Judged> {
  // Setting does just what this says to each promise that stands, and nothing to the others.
  claim result.map(it => it.loss) == week.promised_losses()
    .filter(loss => standing_of(loss, once_set(week)) != standing_of(loss, week))
  claim every it in result { it.standing == standing_of(it.loss, once_set(week)) }
  claim are_dated(result, week)

  later = once_set(week)
  var changed = List<Judged>()
  promises = judge(week)
  for at, promise in promises {
    invariant every it in changed {
      every next in at..promises.size { Int(it.given_on) < Int(promises[next].given_on) }
    }

    standing = standing_of(promise.loss, later)
    if standing != promise.standing { changed.push(Judged { ..promise, standing }) }
  }

  changed
}

// A promise is owed only if it has a remedy. Whatever the hour, the clerk can then keep it, by
// clearing the desk and setting that correction.
pub proof fn an_owed_promise_can_be_kept(loss: Loss, week: Week, remedy: Event) {
  require standing_of(loss, week) == :owed
  require is_mended_by(remedy, loss, week.cast, week.register.once_wiped())
  claim standing_of(loss, corrected(week, remedy)) == :kept
}

fn corrected(take week: Week, event: Event) -> Week {
  claim result.cast == old week.cast

  week.play(:wipe) catch _ {}
  week.play(:go_home) catch _ {}
  week.play(:paint(event)) catch _ {}
  once_set(week)
}

// Nobody is given a promise that's broken as soon as it stands.
pub proof fn a_new_promise_is_not_broken(week: Week) {
  claim if week.word is some(loss) { standing_of(loss, once_set(week)) != :broken }
}

pub proof fn nothing_is_owed_on_sunday(loss: Loss, week: Week) {
  require week.phase() == :over
  claim standing_of(loss, week) != :owed
}

// What the manager has entered, which is saved in the browser, and the plan that follows from it.
import json { Json }
import storage
import ./rules/answers { Answers }
import ./rules/day { Day, Party }
import ./rules/head_count { Attendance }
import ./rules/plan { Plan }
import ./rules/school { Grade, Pupil, Room }

data Saved { day: Day }
Saved is Json

live saved = storage.slot("odd-day", Saved { day: Day.normal() })

pub live day = @saved.value.day
pub live plan = Plan(@day)

pub fn set_affected(rooms: [Room], is_affected: Bool) {
  @saved.change(it => {
    for room in rooms {
      if is_affected { it.day.add(room) } else { it.day.remove(room) }
    }
  })
}

pub fn answer(party: Party, given: Answers) {
  @saved.change(it => it.day.set_answers(party, given))
}

pub fn split(grade: Grade) { @saved.change(it => it.day.split(grade)) }
pub fn share_with_neighbor(room: Room) { @saved.change(it => it.day.share_with_neighbor(room)) }

pub fn set_absent(room: Room, absent: Int) {
  @saved.change(it => it.day.recount(room, count => count.set_absent(absent)))
}

pub fn set_from_home(room: Room, from_home: Int) {
  @saved.change(it => it.day.recount(room, count => count.set_from_home(from_home)))
}

pub fn mark(pupil: Pupil, attendance: Attendance) {
  @saved.change(it => it.day.recount(pupil.room, count => count.mark(pupil, attendance)))
}

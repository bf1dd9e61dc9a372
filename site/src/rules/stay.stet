// The meals of the children who stay at school while their class is on a trip.
import ./day { Day }
import ./school { Pupil, Room, Sitting }

// `host` is none if nobody stays, or if the host is missing or can no longer host.
pub type Stay {
  pub readonly key room: Room,
  pub readonly host: Room?,
  pub readonly sitting: Sitting,
  pub readonly regular_meals: Int,
  pub readonly allergy_meals: List<Pupil>,
}
  claim 0 <= @regular_meals <= @room.enrolled

pub fn Stay.new(day: Day, room: Room) -> Stay {
  claim result.room == room and result.host == day.host(room)
  claim result.regular_meals == day.others_staying(room)
  claim result.allergy_meals
    == Pupil.all.filter(pupil => pupil.room == room and day.is_staying(pupil))
  claim every pupil: Pupil {
    result.allergy_meals.has(pupil) == (pupil.room == room and day.is_staying(pupil))
  }

  claim if day.place(room) is :away { result.meals() == 0 }
  claim (result.meals() > 0) == day.has_anyone_staying(room)
  claim every sitting: Sitting {
    (result.sitting == sitting) == is_hosted_at(sitting, room, day)
  }

  host = day.host(room)
  Stay {
    room,
    host,
    sitting: if host is some(it) and day.place(it) is :cafeteria(sitting) {
      sitting
    } else {
      room.grade.sitting
    },
    regular_meals: day.others_staying(room),
    allergy_meals: room.pupils().filter(pupil => day.is_staying(pupil)),
  }
}

pub fn Stay.meals(self) -> Int { @regular_meals + @allergy_meals.size }

// Those who stay eat where their host is counted, or with no host at their own usual sitting.
pub spec fn is_hosted_at(sitting: Sitting, room: Room, day: Day) -> Bool {
  if day.host(room) is some(host) {
    day.place(host) == :cafeteria(sitting)
  } else {
    sitting == room.grade.sitting
  }
}

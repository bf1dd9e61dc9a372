// The second step has a card of questions for each affected class or grade.
import icons { Icon }
import ../rules/day { Party }
import ../state
import ../wording { crowding, listed, party_name, place_name }
import ./discard
import ./head_counts { HeadCounts }
import ./questions { Questions }
import ./who_stays { WhoStays }

pub fn card_id(party: Party) -> HtmlName { "form-{party.first_room().name}" }

pub view PartyCard(party: Party) {
  given = state.day.answers(party) else return
  outcome = state.day.answered_place(party)

  <section id={card_id(party)} class="party" tabindex="-1" aria-label={party_name(party)}>
    <header>
      <h3>{party_name(party)}</h3>
      <span class="muted">{listed(party.rooms().map(room => Text(room.teacher)))}</span>
      if state.day.is_finished(party) and outcome is some(place) {
        <span class="outcome badge success">{place_name(place, state.plan.orders_of(party))}</span>
      } else {
        <span class="outcome badge warning">"Needs an answer"</span>
      }
    </header>
    <Questions party={party} given={given}/>
    for service in state.plan.services {
      sends_guests = service.guests.any(it => party.rooms().has(it.room))
      if service.is_crowded() and (outcome == :cafeteria(service.sitting) or sends_guests) {
        <p class="alert warning" role="alert">{crowding(service)}</p>
      }
    }
    if given.reason is not some(:no_lunch) {
      <HeadCounts rooms={party.rooms()} starts_open={given.reason is some(:head_count)}/>
    }
    if given.asks_who_stays(party.usual_sitting()) { <WhoStays party={party}/> }
    <SplitOrJoin party={party}/>
  </section>
}

view SplitOrJoin(party: Party) {
  match party {
    :grade(grade) => {
      <button class="ghost small" on.click={state.split(grade)}>
        <Icon name={icons.split}/>
        "Answer for {grade.room_a.label} and {grade.room_b.label} separately"
      </button>
    }
    :room(room) => {
      neighbor = room.neighbor()
      if state.day.answers_for(neighbor)?.reason is none { return }
      <button class="ghost small" on.click={discard.request(:share_with_neighbor(neighbor))}>
        <Icon name={icons.merge}/>
        "Use {neighbor.label}'s answers for both"
      </button>
    }
  }
}

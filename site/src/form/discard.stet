// Unchecking a class, or giving it its neighbor's answers, asks first if anything would be lost.
import widgets/dialog
import ../rules/day { Discard }
import ../rules/school { Room }
import ../state
import ../wording { listed }
import ./party_card { card_id }

fn consequence(chosen: Discard) -> Text {
  match chosen {
    :uncheck(_) => "An unchecked class goes back to its usual sitting and head count."
    :share_with_neighbor(room) => "{room.label}'s answers take their place. The head counts stay, and so does what you've said of each child by name."
  }
}

pub action request(chosen: Discard) {
  skip if running

  // She's asked again if another tab puts more at stake while the question is open.
  var agreed = List<Room>()
  loop {
    at_stake = state.discard(chosen, agreed)
    if at_stake.is_empty() { break }
    is_agreed = await dialog.confirm(
      "Forget the answers for {listed(at_stake.map(room => Text(room.label)))}?",
      detail: consequence(chosen),
      accept: "Forget them",
      is_destructive: true,
    )
    if not is_agreed { return }
    agreed = at_stake
  }

  // The button that she pressed has gone, and its card may have too.
  if chosen is :share_with_neighbor(room) { Window.focus(card_id(:grade(room.grade))) }
}

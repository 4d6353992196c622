// Works out what a room says, and to whom. These functions stand outside Room so that they're given
// only what they need, and never a key. The secrecy proofs rely on that: two rooms that pass the
// same arguments get the same words, whatever else differs between them.
part of room

fn letters_to_all(tenders: [Tender], text: Str) -> List<Letter> {
  tenders.filter_map(tender => if tender.client() is some(to) { Letter { to, text } } else { none })
}

fn those_away(names: [Text], tenders: [Tender]) -> List<Text> {
  var away = List<Text>()
  for player, tender in tenders {
    if tender.is_away() { away.push(names[player]) }
  }

  away
}

fn away_notice(name: Str) -> Text { "{name} is away." }

fn back_notice(name: Str) -> Text { "{name} is back." }

fn opening_letters(
  tenders: [Tender],
  names: [Text],
  game: Game,
  time_left: Duration,
) -> List<Letter> {
  var letters = List<Letter>()
  for player, tender in tenders {
    to = tender.client() else continue
    letters.push(Letter {
      to,
      text: decade_opening(game.view(player), game.decade, names, time_left),
    })
  }

  letters
}

fn decade_opening(view: View, decade: Int, names: [Text], time_left: Duration) -> Text {
  heading = "Decade {decade} of {decades}. You are {report.letter(view.player)}."

  // The clock may be a moment late in ending a decade.
  seconds = max(time_left, 0s).seconds()
  report.briefing(view, names)
    + "\n{heading} You have {seconds}s to `grow` or `auto`, then be `done`."
}

// What a player who has come back is told.
fn recap(view: View, decade: Int, names: [Text], done: [Text], time_left: Duration) -> Text {
  var text = decade_opening(view, decade, names, time_left)
  for name in done { text.add("\n{name} is done.") }
  text
}

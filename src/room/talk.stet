// What players say to each other.
part of room

// How fast each seat may talk. Without a limit, a rival could bury the others' screens.
const talk_limit = BucketLimit { n: 1, per: 5s, burst: 10 }

// This isn't a move, since a move would end a decade that the clock is late for.
pub fn Room.speak(edit self, client: ClientId, remark: Remark, now: MonotonicTime) {
  // Talking changes no plan, no seat, no deadline and nothing that `auto` or a bot draws on.
  claim identical(self, Room { ..old self, mail: @mail, voices: @voices })

  // The line goes to just those who are connected here, under the speaker's name, or else to
  // nobody.
  claim if fails { @mail == old @mail }
  claim @mail.first_items(old @mail.size) == old @mail
  claim if succeeds {
    letters = @mail[old @mail.size..]
    speaker = @seats[@player(client)]
    letters.all(letter => letter.is_talk and letter.text == "{speaker.name} says: {remark}")
      and every to: ClientId {
        letters.any(letter => letter.to == to) == @seats.any(seat => seat.tender.client() == to)
      }
  }

  // A room refuses only someone who has used up their own voice, and nobody else can use it up.
  claim if fails {
    (old @voices)[@player(client)].remaining(talk_limit, now) < 1
  }

  claim every other: Player {
    other == @player(client) or identical(@voices[other], (old @voices)[other])
  }

  player = @player(client)
  audience = @clients()
  if audience.size > 1 and @voices[player].try_take(talk_limit, now) is :wait(_) {
    fail Refusal.too_talkative
  }

  text = "{@seats[player].name} says: {remark}"
  @mail.append(audience.map(to => Letter { to, text, is_talk: true }))
}

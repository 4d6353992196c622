// What a room has to say, until the hall takes it.
part of room

// How often a room announces that someone has come or gone. Honest players stay well under this.
const notice_limit = BucketLimit { n: 1, per: 10s, burst: 20 }

pub data Letter { to: ClientId, text: Text, is_talk: Bool = false }

pub fn Room.take_mail(edit self) -> List<Letter> { replace(edit @mail, []) }

fn Room.tell(edit self, player: Player, text: Str) {
  if @seats[player].tender.client() is some(client) { @mail.push(Letter { to: client, text }) }
}

fn Room.tell_everyone(edit self, text: Str) { @mail.append(letters_to_all(@tenders(), text)) }

// Announces that the player has come or gone. They can do that without end, so past the limit only
// they are told. Otherwise they could bury the others' screens, or overflow their outboxes.
fn Room.give_notice(edit self, player: Player, text: Str, now: MonotonicTime) {
  if @notices.try_take(notice_limit, now) is :allowed {
    @tell_everyone(text)
  } else {
    @tell(player, text)
  }
}

import tasks
import ./catalog { ArtworkIds }

fn long_id(name: Str) -> Id { Id.of(name.pad_start(64, 'x')) else panic("that's no id") }

// No two of its packs share any artwork.
fn account_with(packs: Size, pieces_each: Size) -> account.Account {
  var made = account.Account()
  for pack in 0..packs {
    ids = List.filled_by(pieces_each, piece => long_id("{pack}-{piece}"))
    made.add_order(
      Order {
        id: long_id("{pack}"),
        item: :pack(long_id("{pack}")),
        artwork: ArtworkIds.of(Set.of(ids)) else panic("that many fit"),
        purchased_on: Date { year: 2027, month: 3, day: 1 },
        paid_cents: 0,
        credit_cents: 0,
      },
      [],
    )
  }

  made
}

test "the widest account is listed within a request's usual CPU time" {
  account = account_with(1000, 20)
  view = tasks.isolated(limits: tasks.Limits { cpu: :total(250ms) }, () => view_of(account))
  expect view.artwork.size == 20_000
}

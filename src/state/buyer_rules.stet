// The rules on buyers' accounts and colors. `State.rules` lists them.
part of state

fn catalog_changes_touch_no_buyer(before: State, after: State, edit tx: Tx) {
  buyers_are_untouched = after.accounts.all_changes(before.accounts, (_, _, _) => false)
    and after.colors.all_changes(before.colors, (_, _, _) => false)
  holds = buyers_are_untouched or is_unchanged(before.catalog, after.catalog)
  kept = tx.keeps_rule("a change to the catalog touches no buyer's orders or colors", holds)
  proved require kept
}

fn only_staff_change_accounts(before: State, after: State, edit tx: Tx) {
  holds = after.accounts.all_changes(before.accounts, (buyer, _, later) => {
    tx.role >= shop_role and later?.owner == buyer
  })

  kept = tx.keeps_rule("only the staff change an account, and nobody removes one", holds)
  proved require kept
}

fn orders_are_kept(before: State, after: State, edit tx: Tx) {
  holds = all_account_edits(before, after, (account, was) => account.continues(was))
  kept = tx.keeps_rule("an order is never lost or rewritten, and a refund is final", holds)
  proved require kept
}

// A rule can't tell which route marked an order as refunded, so main.stet has a claim for that.
fn only_refunds_void_orders(before: State, after: State, edit tx: Tx) {
  holds = all_account_edits(before, after, (account, was) => account.voids_only_by_refund(was))
  kept = tx.keeps_rule("only a refund of its credit voids an order", holds)
  proved require kept
}

// Whether each account that was there before is still there, and `follows` from what it was.
fn all_account_edits(before: State, after: State, follows: fn(Account, Account) -> Bool) -> Bool {
  after.accounts.all_changes(before.accounts, (buyer, earlier, later) => {
    reader = private_rows.read_as(buyer)
    was = earlier?.read(reader) else return true
    later?.read(reader) is some(account) and follows(account, was)
  })
}

fn no_other_buyer_chooses_colors(before: State, after: State, edit tx: Tx) {
  holds = after.colors.all_changes(before.colors, ((buyer, _), _, later) => {
    (tx.role >= shop_role or tx.user_id == buyer) and later?.owner == buyer
  })

  kept = tx.keeps_rule("no other buyer chooses a buyer's colors, and nobody removes them", holds)
  proved require kept
}

fn colors_fit_their_artwork(before: State, after: State, edit tx: Tx) {
  holds = after.colors.all_changes(before.colors, ((buyer, artwork_id), _, later) => {
    later?.read(private_rows.read_as(buyer)) is some(included)
      and after.catalog.artwork.get(artwork_id) is some(artwork)
      and included.colors.size <= artwork.included_variants
  })

  kept = tx.keeps_rule("nobody has more included variants than the artwork comes with", holds)
  proved require kept
}

fn colors_are_kept(before: State, after: State, edit tx: Tx) {
  holds = after.colors.all_changes(before.colors, ((buyer, _), earlier, later) => {
    reader = private_rows.read_as(buyer)
    was = earlier?.read(reader) else return true
    later?.read(reader) is some(included) and included.colors.has_all(was.colors)
  })

  kept = tx.keeps_rule("a color that was chosen is never lost or swapped", holds)
  proved require kept
}

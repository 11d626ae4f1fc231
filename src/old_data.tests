// Starts the server on accounts that were saved without today's rules.
import server/members
import server/rules
import server/saved_state
import server/scenarios
import server/store
import ./account { signed_in }
import ./business { Business, BusinessIndexes, BusinessName, TradeIndexes, TradeName }
import ./desk { bidder }
import ./events { post_event }
import ./main { play_on }
import ./profile
import ./roles { Role }
import ./state

// Two of State's tables, with none of its rules.
type Unruled {
  trades: store.Table<Text, TradeName, store.InMemory, TradeIndexes> = store.Table(),
  businesses: store.Table<Text, Business, store.InMemory, BusinessIndexes> = store.Table(),
}

Unruled is store.Tables

Unruled is saved_state.Stored {
  keeps_members = true
  fn rules(_before: Unruled, _after: Unruled, edit _tx: saved_state.Tx) {}
}

const unruled = saved_state.Database<Unruled>.new()

data Account { role: Role, has_business: Bool }

// They sign in as "old0", "old1" and so on.
fn save_accounts(accounts: [Account]) {
  with saved_state.Store = unruled.open(state.store_options) {
    password = members.hash_password("a-password", unruled)
    unruled.change(rules.no_caller(), (db, tx) => {
      db.trades.insert("baking", "Baking")
      for i, account in accounts {
        name = BusinessName.of("old{i}") else panic("it's short")
        id = members.add_account(edit tx, "{name}@example.com", password, unruled).id
        members.confirm_address(
          edit tx,
          id,
          "{name}@example.com",
          members.allowed_by_app(),
          unruled,
        )
        members.set_role(edit tx, id, account.role.rank(), members.allowed_by_app(), unruled)
        if account.has_business {
          db.businesses.insert(id, Business { name, trade_id: "baking" })
        }
      }
    })
  }
}

test "a business that was saved as a fundraiser can't read its rivals' amounts" with scenarios {
  both = Account { role: :fundraiser, has_business: true }
  play_on(
    () => save_accounts([both]),
    () => {
      (baker, fair) = (signed_in("old0"), post_event("Fair"))
      _ = bidder(fair, "Bun", "Baking", ordinary: 200)
      expect baker.send(Server.profile.mine())?.trade == "Baking"
      expect baker.send(Server.desk.contests(fair)) fails e and e.kind is :forbidden
    },
  )
}

test "whatever was saved, each business is only a business, and everyone else keeps their role" (
  accounts: [Account; 4],
) with scenarios {
  set_time_limit(2m)
  play_on(
    () => save_accounts(accounts),
    () => {
      for i, account in accounts {
        client = signed_in("old{i}")
        role = if account.has_business { Role.business } else { account.role }
        expect client.send(Server.account.is_fundraiser()) == (role is not :business)
        expect client.send(Server.account.is_admin()) == (role is :admin)
        expect (client.send(Server.profile.mine()) is not none) == account.has_business
      }
    },
  )
}

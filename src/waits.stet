// The markets that fruit is sold to.
import calls
import unicode
import server/backend { Tx, User }
import ./access
import ./records { Market, Name }
import ./state { State }

export query markets(_user: User, db: State) -> List<Text> {
  db.markets.all().values().map(market => Text(market.name))
}

export mutation add_market(user: User, edit db: State, edit tx: Tx, name: Name) {
  access.permit(user, :manage)
  if db.markets.all().values().any(it => unicode.name_key(it.name) == unicode.name_key(name)) {
    fail calls.invalid("That name is already in the list.", field: "name")
  }

  db.markets.insert(tx.new_id(), Market { name })
}

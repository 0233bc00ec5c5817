// What the keeper charges, and what she tells everyone about bringing eggs and paying.
import calls { Edit }
import server/backend { Staff, User }
import ../share/money { Prices }
import ./incubation { Note }
import ./state { State }

pub data Terms { prices: Prices, notice: Note }

fn Terms.new(db: State) -> Terms { Terms { prices: db.prices, notice: db.notice } }

export query current(_: User, db: State) -> Terms { Terms(db) }

// allow(mass-assignment): A keeper may set every price.
export mutation update(_: Staff, edit db: State, change: Edit<Terms>) -> Terms {
  terms = change.over(Terms(db))
  db.prices = terms.prices
  db.notice = terms.notice
  terms
}
